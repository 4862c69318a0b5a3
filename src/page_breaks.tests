import ./draft { definitions }
import ./fixtures { found_in }

test "a rule carries on over a page break" {
  draft =
    "   a = b\n\n\nSmith   Expires May   [Page 4]\n\x0c\nInternet-Draft  Tea  2027\n\n     c\n"
  expect found_in(draft) == "a [1, 8]"
  expect found_in("a = b\n\x0cRFC 9999   Tea   2027\n\n  c\n\x0cd = e") == "a [1, 4], d [5]"
}

test "a page's footer and header may be worded in other ways" {
  footer = each("Wu     [Page 4]", "Wu     [page 4]")
  header = each(
    "Draft      Tea      May 2027",
    "   Internet-Draft   Tea   Jan. 7, 2027",
    "RFC 9999   The a=tea Attribute   May 2027",
  )
  expect found_in("a = b\n{footer}\n\x0c\n{header}\n\n  c") == "a [1, 6]"
}

const page_end = "   a = \"x\"\n\nAuthor      Expires July 2027      [Page 3]\n\x0c\n"

test "after a footer, a header needs no date" {
  draft = page_end + "Parcel Locker Protocol      Version 2\n\n       \"y\""
  expect definitions(draft).map(found => found.source()) == ["   a = \"x\"\n       \"y\""]
  expect found_in(draft) == "a [1, 7]"
}

test "a rule at the top of a page isn't a header" {
  expect found_in(page_end + `b = "z"`) == "a [1], b [5]"
  expect found_in(page_end + "b ; note\n\t= \"z\"") == "a [1], b [5, 6]"
  expect found_in(page_end + "/ \"y\"") == "a [1, 5]"
}

test "only the first line after a footer is a header whatever it says" {
  expect found_in(page_end + "{each("Tea", "Tea  May 2027")}\n\nSyntax\n       b") == "a [1]"
  expect found_in(page_end + each(" Tea", "-- Tea") + "\n\n       b") == "a [1]"
  expect found_in("a = b\n\x0c\nSyntax\n       c") == "a [1]"
}

test "an option named Page isn't a footer" { expect found_in("a = b [Page 4]") == "a [1]" }

test "a comment that cites a page isn't a footer, and a rule's name isn't a header" {
  expect found_in("a = b\n  / c ; see [Page 4]") == "a [1, 2]"
  expect found_in("a = b\nWu; Li     [Page 4]\n\x0c\n  c") == "a [1, 4]"
  expect found_in("a = b\n\x0c\ndraft-name\n  = c") == "a [1], draft-name [3, 4]"
}
