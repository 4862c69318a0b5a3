// What a block's language in Markdown, or its type in XML, says about its code.
import ../syntax { name_bytes }

pub type Language =
  | abnf
  | maybe_abnf  // It's read as a draft's plain text is.
  | other       // It's left out.

// Drafts often call ABNF just BNF, but EBNF is another language.
pub fn Language.named(written: Str) -> Language {
  lower = written.lower_ascii()
  if lower.starts_with("abnf") { return :abnf }
  if lower.starts_with("text/plain") { return :maybe_abnf }

  subtype = lower.trim_prefix("text/")
  name = subtype[..subtype.skip(0, name_bytes)]
  is_plain = name is "" | "text" | "txt" | "plaintext" | "inline"
  if is_plain or name.contains("abnf") or name.starts_with("bnf") { :maybe_abnf } else { :other }
}
