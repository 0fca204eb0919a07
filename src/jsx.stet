// Follows the tags and the text of JSX elements. The lexer reads the code that's in them.
//
// Only its end shows that a `<` started an element. If it didn't, it's rejected, and reading goes
// back to it.
import ./patterns
import ./pieces
import ./syntax { Language, blanks }
import ./javascript

const more_keywords: List<Text> = ["of", "extends"]

// Returns true if an element can start after this code, which mustn't end with a space or a
// comment. `space` has those. It allows more than a pattern can follow, since a wrong guess is
// taken back.
pub fn can_follow(code: [u8], space: [u8], language: Language) -> Bool {
  if code.last() == '<' { return not space.is_empty() }
  code.last() is '}' | '>' | '/' | 128..=255
    or javascript.ends_with_keyword(code, more_keywords)
    or space.has('\n')
    or patterns.can_follow(code, language)
}

type Part =
  | opening_tag
  // After an attribute's equals sign.
  | value
  // As in <List<Row> />. Each pair of their angle brackets is kept as an element of its own.
  | type_arguments
  | text
  | closing_tag

// `start` is where its `<` is, `name` is the first word of its name, and `part` is being read.
data Element { start: Size, name: Str, part: Part, is_in_code: Bool, may_be_generic: Bool }

// `rejected` has the place of each `<` that's known to start no element.
pub type Markup {
  source: Str,
  language: Language,
  open: List<Element> = [],
  rejected: Set<Size> = Set(),
}

pub fn Markup.new(source: Str, language: Language) -> Markup { Markup { source, language } }

// What comes next in the markup. The first four have where that ends.
pub type Step =
  | name(Size)
  | gap(Size)
  | opening_brace(Size)
  | end_of_markup(Size)
  // A string among type arguments, which is written as it is in code.
  | string
  // Reading goes back to this `<`, which is in markup or in code.
  | back_in_markup(Size)
  | back_in_code(Size)

// Starts an element at a `<` in code, unless that has been tried.
pub fn Markup.enter(edit self, at: Size) -> Bool {
  if @rejected.has(at) { return false }
  (name, after) = word_from(@source, at + 1)
  may_be_generic = may_be_type_parameters(name, @source, after, @language)
  @open.push(Element { start: at, name, part: :opening_tag, is_in_code: true, may_be_generic })
  true
}

// Some of a generic function's type parameters look like a tag. The rest, such as `<T,>`, don't.
fn may_be_type_parameters(name: Str, source: Str, after: Size, language: Language) -> Bool {
  (second, end) = word_from(source, after)
  if not second.is_empty() { return name == "const" or second == "extends" }
  match source.get(end) {
    '=' => true
    '>' => language is :tsx
      and pieces.kind_at(name, 0).0 is :capital
      and source.get(source.bytes.skip(end + 1, blanks)) == '('
    else => false
  }
}

// Returns the word after any blanks and comments, which may be empty, and where it ends.
fn word_from(source: Str, from: Size) -> (Str, Size) {
  start = javascript.space_end(source.bytes, from)
  end = pieces.name_end(source, start)
  (source[start..end], end)
}

// Reads on from a place in the innermost element that isn't in its code.
pub fn Markup.step(edit self, at: Size) -> Step {
  part = @innermost().part
  if part is :text { return @step_in_text(at) }
  token = javascript.space_end(@source.bytes, at)
  if token > at { return :gap(token) }
  if part is :value { return @step_in_value(at) }

  (kind, next) = pieces.kind_at(@source, at)
  if kind is :digit { return :gap(pieces.name_end(@source, at)) }
  if kind is not :other { return :name(pieces.name_end(@source, at)) }
  if @source[at] is '$' | '-' | '.' | ':' | 128..=255 { return :gap(next) }
  if part is :type_arguments { return @step_in_type_arguments(at) }
  if part is :opening_tag { return @step_in_opening_tag(at) }
  if @source[at] == '>' { @close(next) } else { @reject_unclosed() }
}

fn Markup.step_in_opening_tag(edit self, at: Size) -> Step {
  match @source[at] {
    '=' => @go_on(:value, at + 1)
    '>' => @go_on(:text, at + 1)
    '{' => :opening_brace(at + 1)
    '<' => @nest(at, :type_arguments) else @reject_tag()
    '/' => {
      next = javascript.space_end(@source.bytes, at + 1)
      if @source.get(next) == '>' { @close(next + 1) } else { @reject_tag() }
    }
    else => @reject_tag()
  }
}

fn Markup.step_in_value(edit self, at: Size) -> Step {
  @innermost().part = :opening_tag
  match @source[at] {
    '"' | '\'' => {
      size = @source.bytes[at + 1..].find(@source[at]) else return @reject_tag()
      :gap(at + size + 2)
    }
    '{' => :opening_brace(at + 1)
    '<' => @nest(at, :opening_tag) else @reject_tag()
    else => @reject_tag()
  }
}

fn Markup.step_in_type_arguments(edit self, at: Size) -> Step {
  match @source[at] {
    '"' | '\'' | '`' => :string
    '{' => :opening_brace(at + 1)
    '<' => @nest(at, :type_arguments) else @reject_tag()
    '>' if @source[at - 1] != '=' => @close(at + 1)
    '(' | ')' | '[' | ']' | ',' | '|' | '&' | '?' | '=' | '>' => :gap(at + 1)
    else => @reject_tag()
  }
}

const tag_or_brace = ascii_set("<\{")

fn Markup.step_in_text(edit self, at: Size) -> Step {
  rest = @source.bytes[at..]
  text = rest[..rest.find_in_or_end(tag_or_brace)]

  // Valid JSX has neither of these in its text, and a generic function is soon followed by one.
  if @innermost().may_be_generic and (text.contains("=>") or text.has('}')) {
    return @reject_unclosed()
  }

  if not text.is_empty() { return :gap(at + text.size) }
  if rest[0] == '{' { return :opening_brace(at + 1) }
  next = javascript.space_end(@source.bytes, at + 1)
  if @source.get(next) != '/' { return @nest(at, :opening_tag) else :gap(at + 1) }
  if word_from(@source, next + 1).0 != @innermost().name { return @reject_unclosed() }
  @go_on(:closing_tag, next + 1)
}

fn Markup.innermost(self) -> edit Element { @open[@open.size - 1] }

fn Markup.go_on(edit self, part: Part, from: Size) -> Step {
  @innermost().part = part
  :gap(from)
}

// Starts an element at a `<` in the innermost one, unless that has been tried.
fn Markup.nest(edit self, at: Size, part: Part) -> Step? {
  if @rejected.has(at) { return none }
  name = word_from(@source, at + 1).0
  @open.push(Element { ..@innermost(), start: at, name, part, is_in_code: false })
  :gap(at + 1)
}

fn Markup.close(edit self, end: Size) -> Step {
  if @open.remove(@open.size - 1).is_in_code { :end_of_markup(end) } else { :gap(end) }
}

// The opening tag that's being read isn't one.
fn Markup.reject_tag(edit self) -> Step {
  @reject_from(element => element.part is not :type_arguments)
}

// The innermost element isn't closed, and so nor are those that have it in their text.
fn Markup.reject_unclosed(edit self) -> Step { @reject_from(element => element.is_in_code) }

fn Markup.reject_from(edit self, is_first: fn(Element) -> Bool) -> Step {
  loop {
    element = @open.pop() else panic("the outermost element is a tag in code")
    @rejected.add(element.start)
    if not is_first(element) { continue }
    return if element.is_in_code {
      :back_in_code(element.start)
    } else {
      :back_in_markup(element.start)
    }
  }
}

// At the end of the source, rejects all that's open, and returns where that starts. One at a time,
// each would cost another reading of the rest.
pub fn Markup.reject_all(edit self) -> Size? {
  start = (try @open.first()).start
  _ = @reject_from(element => element.start == start)
  start
}
