// Decides who wrote a message, and how sure that is.
import ../reading/person { Person }

// Words may be someone else's if they're under the attribution that's the `opening` of an email
// with no markers, are quoted under a `colon`, or could be from any of the `rivals` who are quoted
// above them.
pub type Doubt = opening | colon | rivals

table basis_of(doubt: Doubt) -> Basis {
  :opening => :opening
  :colon   => :colon
  :rivals  => :rivals
}

// `credited` has each different name that an attribution line gives. It's a guess if no copy that
// names someone shows that the words aren't just written under that name.
pub data Evidence {
  sender: Text? = none,
  credited: List<Text> = [],
  signed: Text? = none,
  is_guess: Bool = false,
  doubt: Doubt? = none,
}

pub fn Evidence.names(self) -> List<Text> {
  if @sender is some(name) { return [name] }
  if @credited.is_empty() and @signed is some(name) { [name] } else { @credited }
}

// What the reader says about a message.
pub type Ruling = named(Text) | unattributed

pub table Basis | is_doubtful: Bool {
  ruled         | false
  header        | false
  attribution   | false
  unmarked      | true
  opening       | true
  colon         | true
  rivals        | true
  signature     | true
  disputed      | true
  unknown       | true
}

// A speaker with no name is unattributed.
pub data Speaker { name: Text?, basis: Basis }

pub fn Speaker.label(self) -> Text {
  name = @name else return "Unattributed"
  if @basis.is_doubtful { "{name}?" } else { name }
}

pub fn decide(evidence: Evidence, ruling: Ruling?) -> Speaker {
  // The reader has the last word, and after her the header.
  claim if ruling is some(:named(name)) { result.name == name }
  claim if ruling == Ruling.unattributed { result.name is none }
  claim if ruling is none and evidence.sender is some(name) { result.name == name }
  claim if ruling is none and evidence.sender is none and evidence.credited.size == 1 {
    result.name == evidence.credited[0]
  }

  // No name is made up, or chosen over another that has as good a claim.
  claim if ruling is none and evidence.sender is none and result.name is some(name) {
    evidence.credited.all(other => other == name)
      and (not evidence.credited.is_empty()
        or (evidence.signed == name and result.basis.is_doubtful))
  }

  claim if ruling is none and (result.name is none or evidence.is_guess) {
    result.basis.is_doubtful
  }

  claim if ruling is none and evidence.doubt is not none { result.basis.is_doubtful }

  match ruling {
    some(:named(name)) => return Speaker { name, basis: :ruled }
    some(:unattributed) => return Speaker { name: none, basis: :ruled }
    none => {}
  }

  speaker = weigh(evidence)
  if speaker.name is none { return speaker }
  if evidence.doubt is some(doubt) {
    Speaker { ..speaker, basis: basis_of(doubt) }
  } else {
    speaker
  }
}

// A quotation in doubt has the name of its host, which is the message that it was quoted as part
// of. `host_ruling` is none for any other message.
pub fn decide_with_host(evidence: Evidence, ruling: Ruling?, host_ruling: Ruling?) -> Speaker {
  // The host's correction never overrules the message's own.
  claim if ruling is not none or host_ruling is none { result == decide(evidence, ruling) }

  // Otherwise it renames the quotation, which stays in doubt.
  claim if ruling is none and evidence.doubt is not none {
    result.basis.is_doubtful and if host_ruling is some(:named(name)) { result.name == name }
  }

  if ruling is none and host_ruling is not none and evidence.doubt is some(doubt) {
    return Speaker { ..decide(evidence, host_ruling), basis: basis_of(doubt) }
  }

  decide(evidence, ruling)
}

fn weigh(evidence: Evidence) -> Speaker {
  if evidence.sender is some(name) {
    return Speaker { name, basis: if evidence.is_guess { :unmarked } else { :header } }
  }

  match evidence.credited {
    [] => Speaker {
      name: evidence.signed,
      basis: if evidence.signed is none { :unknown } else { :signature },
    }
    [name] => Speaker { name, basis: if evidence.is_guess { :unmarked } else { :attribution } }
    else => Speaker { name: none, basis: :disputed }
  }
}

// Returns the one name by which someone goes throughout. `cast` has everyone as they were named
// anywhere, with the headers first.
pub fn name_in(cast: [Person], person: Person) -> Text {
  aliases = cast.filter(other => not other.name.is_empty() and other.is_same(person))
  known =
    (if person.name.is_empty() { only_person(aliases) } else { copy aliases.first() }) else person
  if known.name.has(' ') { return known.name }
  namesakes = cast.filter(other => other.name.has(' ') and other.could_be(known))
  addresses = namesakes.map(other => copy other.address).filter(address => not address.is_empty())
  is_someone_else =
    not known.address.is_empty() and not addresses.is_empty() and not addresses.has(known.address)
  if not is_someone_else and only_person(namesakes) is some(full) { return full.name }
  known.label()
}

// Returns the first of these, if they're all one person.
fn only_person(people: [Person]) -> Person? {
  first = try people.first()
  if people.all(other => other.is_same(first)) { first } else { none }
}

test "a first name or an address stands for a full name, unless two people share it" {
  cast = [Person("Ann Lee", address: "ann@example.org"), Person("Bo Chen"), Person("Bo Diaz")]
  expect name_in(cast, Person("", address: "Ann@example.org")) == "Ann Lee"
  expect name_in(cast, Person("Ann")) == "Ann Lee"
  expect name_in(cast, Person("Bo")) == "Bo"
  expect name_in(cast, Person("", address: "cy@example.org")) == "cy@example.org"
}
