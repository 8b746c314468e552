// Exports channels as CSV for CHIRP, a program that loads them into most makes of radio.

pub module

must be proved
must not panic
must terminate

import ./cards { Card }
import ./channels { Channel }
import ./chirp_file { file_of }
import ./chirp_format {
  has_lines, has_no_cross_mode, has_unique_locations, is_file_of_channels,
  is_file_of_numbered_channels,
}
import ./chirp_lines { memories_for, memory_for }
import ./names
import ./radios { Radio }
import ./selection { held_by, lists_left_out }

// Returns a file with the channels in order, numbered up from `first_number`.
pub fn to_csv(channels: [Channel], first_number: u32 = 1) -> Text {
  claim is_file_of_channels(result, channels, first_number)
  claim has_unique_locations(result)

  file_of(memories_for(channels, first_number))
}

pub type LeftOut = selection.LeftOut
pub type NameClash = names.NameClash

// A radio's file, and what its owner should be told. Both lists are in number order, where a clash
// goes by its lowest.
pub data Export { file: Text, left_out: List<LeftOut>, name_clashes: List<NameClash> }

// Returns a file with the card's channels that the radio can hold, each under its card number and
// with its name cut to fit.
pub fn for_radio(card: Card, radio: Radio) -> Export {
  spec description = radio.description
  spec held = held_by(description, card.channels)

  claim is_file_of_numbered_channels(result.file, held, description.longest_name)
  claim lists_left_out(result.left_out, card.channels, description)
  claim names.are_clashes_of(result.name_clashes, held, description.longest_name)

  // No channel overwrites another or goes missing, and no line asks for a mode that the radio
  // lacks.
  claim has_unique_locations(result.file)
  claim has_lines(result.file, card.channels.size - result.left_out.size)
  claim description.has_cross_modes or has_no_cross_mode(result.file)

  (loaded, left_out) = selection.select_for(radio, card.channels)
  memories =
    loaded.map(each => memory_for(each.channel, each.number, radio.shown_name(each.channel.name)))
  Export { file: file_of(memories), left_out, name_clashes: names.clashes_among(loaded, radio) }
}
