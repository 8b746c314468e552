// Finds the channels that a member can't tell apart once their names are cut to fit a radio.

import ./cards { Number, NumberedChannel }
import ./radios { Radio }

// A cut name that stands for different names, with the numbers of all the channels that show it.
pub data NameClash { name: Text, numbers: List<Number> }

// The clashes, and the numbers in each, keep the order of the channels.
pub fn clashes_among(loaded: [NumberedChannel], radio: Radio) -> List<NameClash> {
  if radio.description.longest_name == 0 { return [] }

  groups = loaded.group_by(each => radio.shown_name(each.channel.name))
  groups.filter_map((name, group) => {
    if group.all(each => each.channel.name == group[0].channel.name) { return none }
    NameClash { name, numbers: group.map(each => each.number) }
  })
}
