// A kind is a group of characters that can stand in for one another. A text is planned as a list of
// kinds, and its characters are picked last.
import random { Rng }
import ../solver/amount { Amount }
import ./characters {
  Characters, all_have_seams, all_have_size, are_seams, begins_with_any, char_at, character_count,
}
import ./rules { Roles }

pub type Kind {
  pub readonly size: Amount,
  pub readonly seams: List<Int>,
  pub readonly roles: Roles,
  pub readonly weight: F64 = 0.0,
  pub readonly members: List<Member> = [],
}
  claim every member in @members { not member.run.is_empty() }
  claim every member in @members { all_have_size(member.run, @size) }
  claim every member in @members { all_have_seams(member.run, @seams) }

// `weight_before` is the total weight of the earlier members.
pub data Member { run: Characters, weight: F64, weight_before: F64 }

pub fn Member.weight_of_each(self) -> F64 { @weight / F64(character_count(@run)) }

pub spec fn Kind.includes(self, character: [u8]) -> Bool {
  any member in @members { member.run.includes(character) }
}

pub spec fn Kind.is_part_of(self, whole: Kind) -> Bool {
  @seams == whole.seams and @roles == whole.roles and every character: Text {
    if @includes(character) { whole.includes(character) }
  }
}

pub fn Kind.new(size: Amount, take seams: List<Int>, take roles: Roles) -> Kind {
  claim every character: Text { not result.includes(character) }

  Kind { size, seams, roles }
}

pub fn Kind.add(edit self, take run: Characters, weight: F64) {
  require all_have_size(run, @size)
  proved require all_have_seams(run, @seams), not run.is_empty()
  claim every character: Text {
    @includes(character) == ((old self).includes(character) or run.includes(character))
  }

  @members.push(Member { run, weight, weight_before: @weight })
  @weight += weight
}

// Whether one of the kind's members has this character.
pub fn Kind.has_at(self, member: Int, character: Str) -> Bool {
  claim if result { @includes(character) }

  @members.get(member) is some(named) and named.run.has(character)
}

pub fn Kind.can_precede(self, next: Kind) -> Bool { @roles.can_precede(next.roles) }

// Parts the characters that begin with one of `chars` from the rest. Each keeps its weight.
pub fn Kind.split(self, chars: [Char]) -> List<Kind> {
  claim every part in result { part.is_part_of(self) }

  starts = chars.flat_map(char => [Int(char), Int(char) + 1])
  var named = Kind.new(@size, @seams, @roles), others = Kind.new(@size, @seams, @roles)
  for member in @members {
    invariant named.is_part_of(self) and others.is_part_of(self)

    for run in member.run.runs(starts) {
      weight = member.weight * F64(character_count(run)) / F64(character_count(member.run))
      edit part = if begins_with_any(run.first(), chars) { named } else { others }

      // allow(slow-guard): checking its size reads a cluster just once more.
      part.add(run, weight)
    }
  }

  [others, named].filter(kind => not kind.members.is_empty())
}

// One of the kind's characters.
pub fn Kind.sample(self) -> Text { @members[0].run.first() }

// Picks one of the kind's characters by weight, and appends it to `text`.
pub fn Kind.write(self, edit text: Text, edit rng: Rng) {
  claim text.size == old text.size + @size.bytes
  claim text.utf16_size() == (old text).utf16_size() + @size.code_units
  claim text.bytes[..old text.size] == (old text).bytes and @includes(text.bytes[old text.size..])
  claim are_seams(@seams, text.bytes[old text.size..])

  point = rng.float() * @weight
  at = @members.partition_point(member => member.weight_before <= point) - 1
  match @members[at].run {
    :range(first, last) => {
      char = char_at(rng.between(Int(first), Int(last)))
      proof utf8_one(Int(char))
      proof utf16_join(text, utf8_of(Int(char)))
      text.push_char(char)
    }
    :cluster(cluster) => {
      proof utf16_join(text, cluster)
      text.add(cluster)
    }
  }
}
