                             Mail Addresses

   This made-up document stands in for RFC 5322, which the parcel locker
   draft cites.  Its rules are far simpler than the real ones.

     mailbox     = addr-spec / "<" addr-spec ">"
     addr-spec   = local-part "@" domain
     local-part  = dot-atom / quoted
     domain      = dot-atom
     dot-atom    = 1*atext *( "." 1*atext )
     atext       = ALPHA / DIGIT / "+" / "-" / "_"
     quoted      = DQUOTE *( atext / SP ) DQUOTE
