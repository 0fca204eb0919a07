// Finds the names in a source file, passing over its comments, strings and numbers.
import ./pieces
import ./syntax { Language, Span }

const ascii_name_bytes = ascii_set_where(byte => byte.is_letter() or byte.is_digit() or byte == '_')
const blanks = ascii_set(" \t\r\n")
const before_operand = ascii_set("(,=:[!&|?;")

// Calls `visit` with each name and the offset where it starts.
pub fn each_name(source: Str, language: Language, visit: fn(Str, Size)) {
  rules = syntax.of(language)
  openers = ascii_set_where(byte => rules.spans.any(span => span.open[0] == byte))
  var at = 0
  while at < source.size {
    (kind, next) = pieces.kind_at(source, at)
    if kind is :other {
      at = if source[at] == '\\' and source.get(next) is '/' | '"' | '\'' | '`' {
        next + 1
      } else if openers.has(source[at]) {
        skip_span(source, at, rules.spans) else next
      } else {
        next
      }

      continue
    }

    end = pieces.name_end(source, source.bytes.skip(next, ascii_name_bytes))
    if source.get(end) is '"' | '\'' | '#'
        and skip_span(source, at, rules.prefixed_spans) is some(after) {
      at = after
      continue
    }

    if kind is not :digit { visit(source[at..end], at) }
    at = end
  }
}

// If one of the spans opens at `at`, returns where it ends.
fn skip_span(source: Str, at: Size, spans: [Span]) -> Size? {
  span = try spans.first_where(span => opens_at(source.bytes, at, span))
  span_end(source.bytes, at + span.open.size, span)
}

fn opens_at(source: [u8], at: Size, span: Span) -> Bool {
  if not source[at..].starts_with(span.open) { return false }
  inside = at + span.open.size
  match span.extent {
    :one_char => {
      (char, size) = source.decode_char(inside) else return false
      char == '\\' or source[inside + size..].starts_with(span.close)
    }
    :operand => {
      before = source[..at].trim_end_chars(blanks)
      last = before.last() else return true
      before_operand.has(last) or before.ends_with("return") or before.ends_with("=>")
    }
    :one_line | :many_lines | :nesting => true
  }
}

fn span_end(source: [u8], from: Size, span: Span) -> Size {
  var at = from, depth = 1
  while at < source.size {
    at += source[at..].find_in(span.stops) else break
    rest = source[at..]
    if rest.starts_with(span.close) {
      at += span.close.size
      depth -= 1
      if depth == 0 { return at }
    } else if rest[0] == '\n' {
      return at
    } else if rest[0] == '\\' {
      at += if rest.starts_with("\\\r\n") { 3 } else { 2 }
    } else if span.extent is :nesting and rest.starts_with(span.open) {
      at += span.open.size
      depth += 1
    } else {
      at += 1
    }
  }

  source.size
}
