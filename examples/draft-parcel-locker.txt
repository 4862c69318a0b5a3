Example Working Group                                          A. Author
Internet-Draft                                              January 2027


                      The Parcel Locker Protocol
                     draft-example-parcel-locker-00

1.  Introduction

   This made-up draft is for trying out the grammar browser.  It has a
   few mistakes on purpose.  Its syntax is in ABNF [RFC5234].

2.  Requests

   A courier sends a request, and the locker sends one reply.

     exchange    = request reply
     request     = command SP version CRLF *( field CRLF ) CRLF
     command     = "DEPOSIT" SP parcel-id [ SP size ]
                 / "COLLECT" SP parcel-id SP pin
                 / "LIST" [ SP filter ]
     version     = %s"PLP/" DIGIT "." DIGIT
     parcel-id   = 2ALPHA 6*9DIGIT [ "-" check-digit ]
     check-digit = DIGIT / "X"
     pin         = 4*8DIGIT
     size        = "small" / "medium" / "large"
                 / number "x" number "x" number   ; in centimeters
     number      = [ "+" ] *DIGIT [ "." ] 1*DIGIT

   A filter picks the parcels to list.

     filter      = term *( ( "&" / "|" ) term )
     term        = [ "!" ] ( "(" filter ")"



Author                    Expires July 2027                     [Page 1]

Internet-Draft         The Parcel Locker Protocol           January 2027


                           / "size:" size / "age>" number )

3.  Fields

     field       = "Notify:" 1#contact
                 / "Note:" *WSP quoted
                 / "Route:" route
     contact     = phone / mailbox
     phone       = "+" 7*15DIGIT
     mailbox     = <addr-spec, see [RFC5322], Section 3.4.1>
     quoted      = DQUOTE *( %x20-21 / %x23-5B / %x5D-7E
                           / "\" VCHAR ) DQUOTE
     route       = depot ">" route
     depot       = 3ALPHA

4.  Replies

     reply       = status [ SP quoted ] CRLF *( slot CRLF ) CRLF
     status      = ( "2" / "4" / "5" ) 2DIGIT
     slot        = door-number SP parcel-id
     door        = 1*3DIGIT
     door-state  = "open" | "shut"

   An operator may also ask whether the locker is there.

     command     =/ "PING"



Author                    Expires July 2027                     [Page 2]
