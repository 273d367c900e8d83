// What's typed while echo is off.
import io
import unicode
import ../history_file
import ../prompts
import ../session { Rig, SmallSize, history_path }
import ../typing {
  backspace, ctrl_c, ctrl_q, ctrl_r, ctrl_s, ctrl_u, ctrl_underscore, ctrl_w, delete, esc, left,
  paste_end, paste_start, shift_tab, up,
}

with session

// What the child reads

test "a secret isn't shown or remembered" {
  var rig = Rig("Password: ")
  rig.want(each(:secret, :keys))
  rig.press("hunx{backspace}ter2\r")
  expect rig.received == "hunx{backspace}ter2\r"
  rig.want(:lines)
  rig.print("\nPassword: ")
  rig.press("{up}{ctrl_underscore}{ctrl_r}h")
  expect rig.picture() == "Password:\nPassword: |\nno match: h"
  expect rig.recorded() == []
}

test "a secret that the child gave up on doesn't join the next line" {
  var rig = Rig("Password: ")
  rig.want(:secret)
  rig.press("hunt")
  rig.want(:lines)
  rig.print("too slow\n> ")
  rig.press("help\r")
  expect rig.received == "help\n"
}

test "a secret that the child gave up on isn't shown when it wants single keys with echo" {
  var rig = Rig("Password: ")
  rig.want(:secret)
  rig.press("hunt")
  rig.modes.set([:echo], true)
  rig.modes.set([:icanon], false)
  rig.print("\nAgain? ")
  rig.press("y")
  expect (rig.received, rig.picture()) == ("y", "Password:\nAgain? y|")
}

test "an Esc from before a password's prompt isn't part of the password" {
  var rig = Rig("db> ")
  rig.press("login 1 0\r")
  rig.press(esc)
  rig.ask("Password: ", echoes: false)
  rig.type_slowly("hunter22\r")
  expect rig.received == "login 1 0\nhunter22\r"
}

const half_keys: List<Text> = [esc, "{esc}[", "{esc}O", "{esc}[1;"]

test "a typed password is read exactly, whatever half of a key came before its prompt" {
  password = each("hunter22", "[Abc", "Open", "[200", "é語", "{esc}x", "")
  var rig = Rig()
  pasted = each("login\r", "login\rold\r", "login\rbegun")
  rig.paste(pasted)
  rig.type_slowly(each(half_keys).repeat(each(1, 2)))
  rig.want(:secret)
  if each(true, false) { rig.ask("Password: ", echoes: false) }
  typed = each("{password}\r", "{paste_start}{password}\r{paste_end}")
  if each(true, false) { rig.type_slowly(typed) } else { rig.press(typed) }
  expect rig.received.replace("\r", "\n") == "{pasted}{password}\r".replace("\r", "\n")
}

test "a pasted password is read exactly if Esc is pressed while it waits" {
  var rig = Rig()
  rig.paste("login\rhunter22")
  rig.type_slowly("{esc}\r")
  rig.ask("Password: ", echoes: false)
  expect rig.received == "login\nhunter22\r"
}

test "a character or a paste's mark isn't split by echo going off" {
  (first, rest) = each(("語", "\r"), (paste_start, "語\r{paste_end}"))
  typed = first + rest
  at = each(1..first.size)
  var rig = Rig("")
  rig.round([], typed.bytes[..at])
  rig.ask("Password: ", echoes: false)
  rig.round([], typed.bytes[at..])
  expect rig.received == "語\r"
}

test "a child that wants single keys still gets half of a key from before" {
  half = each(half_keys)
  var rig = Rig()
  rig.press(half)
  if each(true, false) { rig.ask("", echoes: false) }
  rig.want(:keys)
  rig.press("q")
  expect rig.received == "{half}q"
}

// What Tab withholds

test "a secret that the child prints back isn't offered" {
  var rig = Rig("hungry\nPassword: ")
  rig.want(each(:secret, :keys))
  rig.press("hunter2\r")
  if each(true, false) { rig.print("hun\u{1b}[1mTER2 hunter2\n") }
  rig.want(:lines)
  rig.print("hunter2 is wrong, and so is hunter2-x. hunk\n> ")
  rig.press("hu\t")
  expect rig.picture().ends_with("> hungry|\nhungry  hunk")
}

test "a secret isn't offered if the child shows it in capitals as it turns echo on" {
  var rig = Rig("HUNGRY\nLicense key: ")
  rig.want(:keys)
  rig.press("hunter2\r")
  rig.want(:lines)
  rig.print("HUNTER2\n> ")
  rig.press("HU\t")
  expect rig.picture().ends_with("> HUNGRY|\nHUNGRY")
}

test "a secret isn't offered if echo came on between its keys, as in a loop of bash's read -sn1" {
  var rig = Rig("hungry\nPassword: ")
  for byte in "hunter2\r".bytes {
    rig.want(:keys)
    rig.round([], [byte])
    rig.want(:lines)
    rig.print("*")
  }

  rig.print("\nhunter2 is wrong\n> ")
  rig.press("hu\t")
  expect rig.picture().ends_with("> hungry|\nhungry")
}

test "a secret isn't offered by a completion that was open before it was typed" {
  var rig = Rig("hungry hunter2\n> ")
  rig.press("hu\t")
  rig.ask("\nPassword: ", echoes: false)
  rig.press("hunter2\r")
  rig.ask("\n> ", echoes: true)
  expect rig.picture().ends_with("> hungry|")
  rig.press("\t")
  expect rig.line() == "hungry"
}

test "a word of my history is withheld once it has been typed as a secret" {
  var rig = Rig.after_entering(["hunter2 hungry hunter2-x"])
  rig.ask("\nPassword: ", echoes: false)
  rig.press("hunter2\r")
  rig.ask("\ndb> ", echoes: true)
  expect rig.complete("hu") == ["hungry"]
}

// Nothing but a secret has these letters, so any of them in a completion is a leak.
table SecretCharacter | text: Str | is_letter: Bool {
  letter              | "q"       | true
  other               | "z"       | true
  capital             | "Q"       | true
  digit               | "7"       | true
  accented            | "é"       | true
  wide                | "語"      | true
  hyphen              | "-"       | false
  full_stop           | "."       | false
  bang                | "!"       | false
  space               | " "       | false
}

// Who reads a secret, and so who applies its corrections.
type SecretReader = terminal | own_editor | key_by_key

type Correction = direct | typo | extra_word | arrow | start_again | pasted | paused

data TypedSecret {
  parts: List<(SecretCharacter, Correction)>,
  reader: SecretReader,
  read_size: SmallSize,
  has_enter: Bool,
  has_unfinished_line: Bool,
  // the child prints it back before it turns echo on, as well as after
  is_repeated_unseen: Bool,
} where parts.size <= 10

// The keys that leave the reader with the attempt's characters, whatever corrections they take.
fn TypedSecret.keys(self) -> Text {
  var typed = "", secret = ""
  for (character, correction) in @parts {
    secret.add(character.text)
    typed.add(match correction {
      :direct => character.text
      :typo => "語{backspace}{character.text}"
      :extra_word => " zz{ctrl_w}{backspace}{character.text}"
      :arrow if @reader == :terminal => "{left}{backspace}{backspace}{backspace}{character.text}"
      :arrow => "7{left}{character.text}{delete}"
      :start_again => "q{ctrl_u}{secret}"
      :pasted => "{paste_start}{character.text}{paste_end}"
      :paused => "{ctrl_s}{ctrl_q}{character.text}"
    })
  }

  if @has_enter { typed + "\r" } else { typed }
}

fn Rig.type_secret(edit self, attempt: TypedSecret) {
  for piece in attempt.keys().bytes.chunks(attempt.read_size) {
    @want(if attempt.reader == :terminal { :secret } else { :keys })
    @round([], piece)
    if attempt.reader == :key_by_key {
      @want(:lines)
      @print("*")
    }
  }
}

// Prints the secret in each case, alone and inside a longer word if it's long enough to be withheld
// there too.
fn Rig.print_back(edit self, attempt: TypedSecret) {
  secret = attempt.parts.map(((character, _)) => character.text).join("")
  is_long_word = secret.size >= 3 and attempt.parts.all(((character, _)) => character.is_letter)
  as_typed = "\n[{secret}] {if is_long_word { "key-{secret}" } else { "" }}\n"
  printed = as_typed + unicode.upper(as_typed) + unicode.lower(as_typed)
  @print_in_pieces(printed, attempt.read_size)
}

type TypedSecrets = List<TypedSecret> where it.size <= 4

test "a secret that's printed back is in no history, file or completion" (attempts: TypedSecrets) {
  var rig = Rig(), entered = List<Text>()
  var file = history_file.open("console").0
  for index, attempt in attempts {
    entered.push("login{"s".repeat(index)}")
    rig.enter(entered[index], "Password: ")
    if attempt.has_unfinished_line { rig.press("draft") }
    rig.type_secret(attempt)
    if attempt.is_repeated_unseen { rig.print_back(attempt) }
    rig.want(:lines)
    rig.print_back(attempt)
    rig.print("denied\n> ")

    rig.press("{ctrl_u}{shift_tab}")
    offers = rig.listed() else panic("nothing was offered")
    expect offers.has("denied")
    for character in SecretCharacter.all.filter(character => character.is_letter) {
      expect offers.all(offer => not unicode.upper(offer).contains(unicode.upper(character.text)))
    }

    // Undo only goes back through what was typed with echo on.
    for _ in 0..3 {
      rig.press(ctrl_underscore)
      expect rig.line() is "" | "draft"
    }

    rig.press(ctrl_c)
    rig.print("\n> ")
    file.save(rig.session.take_for_history_file())
  }

  expect rig.history_at("> ") == entered
  expect rig.history_at("Password: ").is_empty()
  id = Text(prompts.id("> "))
  saved = io.read_text(history_path) catch io.Error { reason: :missing, .. } { "" }
  expect saved == entered.map(line => "{id} {line}\n").join("")
}
