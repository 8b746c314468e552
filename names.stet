// Finds the channels that a member can't tell apart once their names are cut to fit a radio.

import ./cards { Number, NumberedChannel }
import ./radios { Radio }

// A cut name that stands for different names, with the numbers of all the channels that show it.
pub data NameClash { name: Text, numbers: List<Number> }

// The clashes, and the numbers in each, keep the order of the channels.
pub fn clashes_among(loaded: [NumberedChannel], radio: Radio) -> List<NameClash> {
  spec longest = radio.description.longest_name

  claim are_clashes_of(result, loaded, longest)

  // A radio that shows no names has none to confuse.
  if radio.description.longest_name == 0 { return [] }

  groups = loaded.group_by(each => radio.shown_name(each.channel.name))
  prove every name, group in groups { identical(group, showing(name, loaded, longest)) }
  prove every each in loaded { groups.has(cut(each, longest)) }
  groups.filter_map((name, group) => {
    if group.all(each => each.channel.name == group[0].channel.name) { return none }
    NameClash { name, numbers: group.map(each => each.number) }
  })
}

// The claims are written in terms of these definitions, which are never compiled.

// Each clash is a real one, and none is missed.
pub spec fn are_clashes_of(clashes: [NameClash], loaded: [NumberedChannel], longest: Int) -> Bool {
  if longest == 0 { return clashes.size == 0 }
  clashes.all_distinct(clash => clash.name)
    and (every clash in clashes { is_clash_of(clash, loaded, longest) })
    and every a in loaded {
      every b in loaded {
        if a.channel.name != b.channel.name and cut(a, longest) == cut(b, longest) {
          any clash in clashes { clash.name == cut(a, longest) }
        }
      }
    }
}

spec fn is_clash_of(clash: NameClash, loaded: [NumberedChannel], longest: Int) -> Bool {
  alike = showing(clash.name, loaded, longest)
  clash.numbers == alike.map(each => each.number) and differ(alike)
}

spec fn differ(alike: [NumberedChannel]) -> Bool {
  any each in alike { each.channel.name != alike[0].channel.name }
}

spec fn showing(name: Str, loaded: [NumberedChannel], longest: Int) -> List<NumberedChannel> {
  loaded.filter(each => cut(each, longest) == name)
}

spec fn cut(each: NumberedChannel, longest: Int) -> Str { each.channel.name.first_chars(longest) }
