// The eight clubs of the league.
import json { Json }

pub table Club | town: Str   | nickname: Str | color: Literal | trim: Literal {
  puddleby     | "Puddleby"  | "Ducks"       | "#f2b01e"      | "#fff4cf"
  galeport     | "Galeport"  | "Gusts"       | "#2f7fd1"      | "#dcedff"
  mizzle       | "Mizzle"    | "Moths"       | "#8a5cc7"      | "#eee2ff"
  thunderby    | "Thunderby" | "Claps"       | "#d6453d"      | "#ffe0d6"
  sopping      | "Sopping"   | "Newts"       | "#4a9b45"      | "#e2f6cf"
  dewhurst     | "Dewhurst"  | "Parasols"    | "#e670a5"      | "#ffe6f1"
  squall       | "Squall"    | "Petrels"     | "#17a2a2"      | "#d3f7f2"
  fogmouth     | "Fogmouth"  | "Horns"       | "#6b7689"      | "#ffb27a"
}

pub Club is Json

pub const club_count = 8

// The club that the person manages. The other seven are its rivals.
pub const home_club = Club.puddleby

pub fn Club.title(self) -> Text { "{@town} {@nickname}" }

pub fn Club.is_rival(self) -> Bool { self != home_club }

pub fn rivals() -> List<Club> { Club.all.filter(club => club.is_rival()) }

expect Club.all.size == club_count
expect rivals().size == 7 and not rivals().has(home_club)
