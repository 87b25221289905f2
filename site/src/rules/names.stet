// Both lists have a prime number of names, so thousands of players pass before a name comes back.
const given_names: List<Text> = words_of("""
  Ada Bram Cleo Dev Edie Femi Gus Hana Ivo Juno Kofi Lark Mina Ned Oona Pip Quin Rosa Sol Tam Uma
  Vic Wren Xan Yara Zeke Arlo Bea Cass Dot Enzo Fitz Gita Hugo Isla Jai Kit Lulu Milo Nia Otto
  """)

const surnames: List<Text> = words_of("""
  Gamp Ferrule Okafor Mackintosh Spoke Tanaka Drizzle Moreau Brolly Singh Cloudsley Varga Gutter
  Osei Wellington Ruiz Sprinkle Novak Galosh Chen Pluvia Haddad Tempest Lind Ripple Mbeki Dampier
  Costa Nimbus Park Sleet Duarte Eaves Rao Cirrus Kowal Splash Amari Monsoon Berg Oilskin Diallo
  Trickle Sato Hailey Petrov Rainford Nkosi Spout Silva Zephyr Khan Deluge Weiss Thimble Abara
  Culvert Ito Misty Quill Torrent Yilmaz Ribbs Fontaine Slosh Adeyemi Weir
  """)

fn words_of(text: Str) -> List<Text> { text.words().list().map(word => "{word}") }

pub fn name_for(seed: u32, id: Int) -> Text {
  given = given_names[(id * 17 + seed).floor_mod(given_names.size)]
  surname = surnames[(id * 29 + seed / 41).floor_mod(surnames.size)]
  "{given} {surname}"
}

expect Set.of(List.filled_by(2000, id => name_for(7, id))).size == 2000
