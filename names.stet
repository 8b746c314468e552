// Finds the channels that a member can't tell apart by the names in a radio's file.

import ./numbering { Number, NumberedChannel }
import ./radios { Radio }

// The numbers of two or more channels that look alike, with the lowest one's cut name.
pub data NameClash { name: Text, numbers: List<Number> }

// The clashes, and the numbers in each, keep the order of the channels.
pub fn clashes_among(loaded: [NumberedChannel], radio: Radio) -> List<NameClash> {
  spec longest = radio.description.longest_name

  claim are_clashes_of(result, loaded, longest)

  // A radio that shows no names has none to confuse.
  if radio.description.longest_name == 0 { return [] }

  named = loaded.filter(each => not each.channel.name.is_empty())
  groups = named.group_by(each => look_of(radio.shown_name(each.channel.name)))

  // Each group is all the channels with one look, and no named channel is without a group.
  prove identical(named, with_names(loaded))
  prove every look, group in groups { identical(group, showing(look, named, longest)) }

  prove every look, group in groups {
    group.size > 0 and look.bytes == as_read(cut(group[0], longest))
  }

  prove every each in named {
    any look, _ in groups { look.bytes == as_read(cut(each, longest)) }
  }

  clashes = groups.filter_map((_, group) => {
    if group.size < 2 { return none }
    NameClash {
      name: radio.shown_name(group[0].channel.name),
      numbers: group.map(each => each.number),
    }
  })

  prove every clash in clashes { is_clash_of(clash, named, longest) }
  prove clashes.all_distinct(clash => as_read(clash.name))
  clashes
}

// A space at the end can't be seen, and many radios have only capitals.
fn look_of(name: Str) -> Text {
  claim result.bytes == as_read(name)

  name.trim_end_chars(" ").upper_ascii()
}

// The claims are written in terms of these definitions, which are never compiled.

// Each clash is a real one, none is reported twice, and none is missed.
pub spec fn are_clashes_of(clashes: [NameClash], loaded: [NumberedChannel], longest: Int) -> Bool {
  if longest == 0 { return clashes.size == 0 }
  named = with_names(loaded)
  clashes.all_distinct(clash => as_read(clash.name))
    and (every clash in clashes { is_clash_of(clash, named, longest) })
    and every a in named {
      every b in named {
        if a.number != b.number and as_read(cut(a, longest)) == as_read(cut(b, longest)) {
          any clash in clashes { as_read(clash.name) == as_read(cut(a, longest)) }
        }
      }
    }
}

spec fn is_clash_of(clash: NameClash, named: [NumberedChannel], longest: Int) -> Bool {
  alike = showing(as_read(clash.name), named, longest)
  alike.size >= 2
    and clash.name == cut(alike[0], longest)
    and clash.numbers == alike.map(each => each.number)
}

spec fn with_names(loaded: [NumberedChannel]) -> List<NumberedChannel> {
  loaded.filter(each => each.channel.name.size > 0)
}

spec fn showing(look: [u8], named: [NumberedChannel], longest: Int) -> List<NumberedChannel> {
  named.filter(each => as_read(cut(each, longest)) == look)
}

// This is the name up to its last byte that isn't a space, with a to z as capitals.
spec fn as_read(name: [u8]) -> [u8] {
  opaque

  last = name.find_last_where(byte => byte != ' ') else return []
  name[..last + 1].map(byte => if byte is 'a'..='z' { u8(byte - 'a' + 'A') } else { byte })
}

spec fn cut(each: NumberedChannel, longest: Int) -> Str { each.channel.name.first_chars(longest) }
