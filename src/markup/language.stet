// What a block's language in Markdown, or its type in XML, says about its code.
import ../syntax { name_bytes }

pub fn marks_abnf(language: Str) -> Bool { language.lower_ascii().starts_with("abnf") }

// Drafts often call ABNF just BNF, but EBNF is another language.
pub fn may_be_abnf(language: Str) -> Bool {
  lower = language.lower_ascii()
  if lower.starts_with("text/plain") { return true }
  subtype = lower.trim_prefix("text/")
  name = subtype[..subtype.skip(0, name_bytes)]
  name.contains("abnf")
    or name.starts_with("bnf")
    or name is "" | "text" | "txt" | "plaintext" | "inline"
}
