// Reads a journal, which has a contract and then the job's events, one to a line, and enters it in
// an account. README.md describes the lines.
import unicode
import ./gmp/account { Account }
import ./gmp/contingency { FundTerms }
import ./gmp/contract { Contract }
import ./gmp/refusals { Refusal }
import ./gmp/revisions { Revision }
import ./gmp/statement { Rates }
import ./words { Malformed }

pub data Job { account: Account, revisions: List<Revision> }
pub data BadLine { number: Int, message: Text }

data Line { number: Int, words: List<Str> } where words.size > 0

table Verb   | is_term: Bool | operands: Str {
  contract   | true          | "fee PERCENT contractor_share PERCENT"
  budget     | true          | "NAME AMOUNT"
  allowance  | true          | "NAME AMOUNT"
  fund       | true          | "NAME AMOUNT [excludes RISK...]"
  savings    | true          | "to FUND"
  award      | false         | "BUDGET_LINE PRICE [CAUSE]"
  settle     | false         | "ALLOWANCE PRICE"
  cost       | false         | "NAME AMOUNT CAUSE [from FUND]"
  credit     | false         | "NAME AMOUNT CAUSE from ENTRY"
  transfer   | false         | "NAME AMOUNT from FUND to FUND"
  release    | false         | "NAME AMOUNT from RISK to FUND"
  close      | false         | "NAME"
  approve    | false         | "NAME"
  reclassify | false         | "NAME CAUSE"
}

pub fn read(input: [u8]) -> Job {
  with_line_feeds = input.replace("\r\n", "\n").replace("\r", "\n")
  lines = lines_of(with_line_feeds)
  first = lines.first() else fail BadLine { number: 1, message: Verb.contract.usage() }
  var terms = on_line(first, () => Contract(read_rates(first.words)))
  first_event = lines.find_where(line => not is_term(line.words[0])) else lines.size
  for line in lines[1..first_event] { on_line(line, () => add_term(edit terms, line.words)) }

  var job = Job { account: Account(terms), revisions: [] }
  for line in lines[first_event..] { on_line(line, () => job.enter(line.words)) }
  job
}

// Leaves out blank lines and comments. A comment starts at a word that begins with #.
fn lines_of(input: [u8]) -> List<Line> {
  var lines = List<Line>()
  for index, bytes in (input.strip_prefix("\u{feff}") else input).split('\n').list() {
    number = index + 1
    var parts = readable_text(bytes, number).words().list()
    if parts.find_where(word => word.starts_with("#")) is some(at) { parts.truncate(at) }
    if parts.size > 0 { lines.push(Line { number, words: parts }) }
  }

  lines
}

// Every line gets these two checks before any is entered, since a journal that fails one
// can't be trusted to have the lines that its writer sees.
fn readable_text(bytes: [u8], number: Int) -> Str {
  line = bytes.utf8() else fail BadLine { number, message: "it isn't UTF-8" }
  if line.trim().chars.any(is_unusual_break) {
    fail BadLine { number, message: "it has a line break other than LF, CR LF or CR" }
  }

  line
}

// An invisible character spoils only its own line. So this check waits for that line's turn, in
// `on_line`, and a mistake on an earlier line is the one that's reported.
fn Line.check_visible(self) {
  for word in @words {
    for char in word.chars {
      if not is_needlessly_invisible(char) { continue }
      code = Int(char).hex(4).upper_ascii()
      fail BadLine { number: @number, message: "it has an invisible character, U+{code}" }
    }
  }
}

// Some editors start a new line at these and others don't, so a comment could hide an entry.
fn is_unusual_break(char: Char) -> Bool {
  char is '\u{b}' | '\u{c}' | '\u{85}' | '\u{2028}' | '\u{2029}'
}

// Such a character could make two names that look the same. Real names need the two joiners and the
// variation selectors.
fn is_needlessly_invisible(char: Char) -> Bool {
  unicode.is_default_ignorable(char)
    and char is not '\u{200c}' | '\u{200d}'
    and not is_variation_selector(char)
}

fn is_variation_selector(char: Char) -> Bool {
  char is '\u{180b}'..='\u{180d}' | '\u{180f}' | '\u{fe00}'..='\u{fe0f}' | '\u{e0100}'..='\u{e01ef}'
}

fn is_term(word: Str) -> Bool { Verb.from_name(word) is some(verb) and verb.is_term }

// Gives a line its turn: checks that it's all visible, acts on it, and blames it for any failure.
fn on_line<T>(line: Line, action: fn() -> T fails Malformed | Refusal) -> T {
  line.check_visible()
  action() catch e {
    message = match e {
      Malformed(malformed) => malformed.message
      Refusal(refusal) => "{refusal}"
    }

    fail BadLine { number: line.number, message }
  }
}

fn read_rates(line: [Str]) -> Rates {
  ["contract", "fee", fee, "contractor_share", share] = line
    else fail Malformed { message: Verb.contract.usage() }
  Rates { fee: words.percent(fee), contractor_share: words.percent(share) }
}

fn add_term(edit terms: Contract, line: [Str]) {
  match line {
    ["budget", name, amount] => terms.add_budget_line(name, words.amount(amount))
    ["allowance", name, amount] => terms.add_allowance(name, words.amount(amount))
    ["fund", name, amount] => terms.add_fund(FundTerms { name, amount: words.amount(amount) })
    ["fund", name, amount, "excludes", _, ..] => {
      excludes = line[4..].map(word => words.risk(word))
      terms.add_fund(FundTerms { name, amount: words.amount(amount), excludes })
    }
    ["savings", "to", fund] => terms.send_savings_to(fund)
    ["contract", ..] => fail Malformed { message: "a journal has only one contract" }
    else => fail misspelled(line[0])
  }
}

fn Job.enter(edit self, line: [Str]) {
  match line {
    ["award", name, price] => @account.award(name, words.amount(price))
    ["award", name, price, cause] => @account.award(name, words.amount(price), words.cause(cause))
    ["settle", name, price] => @account.settle(name, words.amount(price))
    ["cost", name, amount, cause] =>
      @account.add_cost(name, words.amount(amount), words.cause(cause))
    ["cost", name, amount, cause, "from", fund] =>
      @account.add_cost(name, words.amount(amount), words.cause(cause), fund)
    ["credit", name, amount, cause, "from", entry] => {
      @account.add_credit(name, words.amount(amount), words.cause(cause), entry)
    }
    ["transfer", name, amount, "from", giver, "to", receiver] =>
      @account.transfer(name, words.amount(amount), giver, receiver)
    ["release", name, amount, "from", risk, "to", receiver] =>
      @account.release(name, words.amount(amount), words.risk(risk), receiver)
    ["close", name] => @account.close(name)
    ["approve", name] => @revisions.push(@account.approve(name))
    ["reclassify", name, cause] => @revisions.push(@account.reclassify(name, words.cause(cause)))
    [verb, ..] if is_term(verb) => fail Malformed {
      message: "{verb} is part of the contract, which can't change after the first event",
    }
    else => fail misspelled(line[0])
  }
}

fn misspelled(first_word: Str) -> Malformed {
  if Verb.from_name(first_word) is some(verb) { return Malformed { message: verb.usage() } }
  verbs = Verb.all.map(verb => verb.name).join(", ")
  Malformed { message: "{first_word} isn't one of {verbs}" }
}

fn Verb.usage(self) -> Text { "expected: {@name} {@operands}" }
