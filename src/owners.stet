// Decides whose numbers a reference names: another document's, or else which part of this
// contract's.
part of citations

const codes: List<Text> = ["C.F.R.", "U.S.C."]

// Whose a number is, if it leaves that to the clause that cites it. The `nearest` is that clause's
// part if it has the number, and else its schedule.
pub type Owner = contract | this_schedule | this_part | nearest

// Whose numbers they're said to be, as in "clause 4 of this Agreement".
type StatedOwner = unsaid | agreement | schedule | part

// ## Other documents

fn Reference.is_ours(self, text: Str, setting: Setting) -> Bool {
  rest = text[@end..]
  if @runs[0].keyword.kind is some(kind) {
    is_elsewhere = names_another_document(rest)
      or (rest.strip_prefix(" to ") is some(name) and titles.is_another_document(name))
    return setting.kinds.has(kind) and not (@stated_owner is :unsaid and is_elsewhere)
  }

  run = @innermost()
  is_elsewhere = (run.keyword.name is "§" | "sec" and ends_in_a_code(text[..@start]))
    or (run.ends_in_an_item_alone() and is_of_something_else(text[run.end..]))
    or (@stated_owner is :unsaid and (names_another_document(rest) or names_an_attachment(rest)))
  not is_elsewhere
}

// Whether the words after a list of numbers say that they're another document's.
fn names_another_document(rest: Str) -> Bool {
  begins_with_word(rest.trim_start().trim_prefix("UK "), "GDPR")
    or (rest.strip_prefix(" of ") is some(name) and titles.is_another_document(name))
}

// Whether they're like " of the Lease" or " of clause 4", and not " of this Agreement".
fn is_of_something_else(rest: Str) -> Bool {
  name = after_words(rest, " of ") else return false
  not first_word(name).equals_no_case_ascii("this")
}

// Whether they're like " of Schedule 1" or " of Part B of the Annex".
fn names_an_attachment(rest: Str) -> Bool {
  name = after_words(skip_part(rest), " of ") else return false
  kind_named(first_word(after_words(name, "the ") else name)) is not none
}

fn skip_part(rest: Str) -> Str {
  part = after_words(rest, " of part ") else return rest
  part[skip_captions(part, part.bytes.find_or_end(' '))..]
}

// Whether the words before a § or a "Sec." end like "11 U.S.C. ".
fn ends_in_a_code(before: Str) -> Bool { codes.any(code => before.trim_end().ends_with(code)) }

// Whether the words after a number make it the title of a code, as in "clause 4 and 11 U.S.C.".
fn begins_with_a_code(rest: Str) -> Bool { codes.any(code => rest.trim_start().starts_with(code)) }

// ## This contract

fn Reference.owner(self, setting: Setting) -> Owner {
  if @has(:schedule) or not setting.is_in_schedule { return :contract }
  match @stated_owner {
    :agreement => :contract
    _ if @has(:part) => :this_schedule
    :schedule => :this_schedule
    :part => :this_part
    :unsaid => if @innermost().keyword.is_paragraph() { :nearest } else { :contract }
  }
}

fn Reference.is_to_the_body(self, setting: Setting) -> Bool {
  not @has(:schedule) and @owner(setting) is :contract
}

// Reads words such as " of this Agreement", and says how much text they took. A schedule may also
// be "to" it.
fn read_stated_owner(rest: Str, level: Level) -> (StatedOwner, Size)? {
  name = try (after_words(rest, " of ")
    else if level is :schedule { after_words(rest, " to ") } else { none })
  if after_words(name, "this ") is some(title) {
    (owner, size) = try (read_own_heading(title) else read_own_title(title))
    return (owner, rest.size - title.size + size)
  }

  title = try after_words(name, "the ")
  word = first_word(title)
  if not titles.is_agreement(word) or titles.is_another_document(name) { return none }
  (:agreement, rest.size - title.size + word.size)
}

// Reads the "Schedule" of "this Schedule". That of "this Schedule 2" begins a run of its own.
fn read_own_heading(text: Str) -> (StatedOwner, Size)? {
  word = first_word(text)
  keyword = try read_keyword(text, Token { text: word, start: 0, end: word.size })
  if keyword.is_plural or has_number(text, keyword) { return none }
  match keyword.level() {
    :schedule => (:schedule, word.size)
    :part => (:part, word.size)
    :clause => none
  }
}

// Reads the "Services Agreement" of "this Services Agreement".
fn read_own_title(text: Str) -> (StatedOwner, Size)? {
  size = try titles.own_title_size(
    text,
    token => read_keyword(text, token) is some(it) and has_number(text, it),
  )
  (:agreement, size)
}

fn has_number(text: Str, keyword: Keyword) -> Bool {
  read_number(text, keyword.end, keyword) is not none
}
