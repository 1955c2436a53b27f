// One --room option, such as lab:vibration=20,share=3.
import ./room { Room, Share }
import ./units { Mass }
import ./weighing { Conditions, Vibration }

// A key that was left out is none.
pub data RoomOption {
  name: Name,
  vibration: Vibration? = none,
  draft: Mass? = none,
  noise: Mass? = none,
  evaporation: Mass? = none,
  share: Share? = none,
}

pub type Name = Text where is_name(it)

fn is_name(text: Str) -> Bool {
  text.bytes.first() is some('a'..='z') and text.bytes.all(c => c is 'a'..='z' | '0'..='9' | '-')
}

pub RoomOption is Shown {
  fn text(self) -> Text {
    var items = List<Text>()
    if @vibration is some(value) { items.push("vibration={value}") }
    if @draft is some(value) { items.push("draft={value}") }
    if @noise is some(value) { items.push("noise={value}") }
    if @evaporation is some(value) { items.push("evaporation={value}") }
    if @share is some(value) { items.push("share={value}") }
    if items.is_empty() { "{@name}" } else { "{@name}:{items.join(",")}" }
  }
}

pub RoomOption is FromText {
  misfit = "must be NAME or NAME:KEY=VALUE,KEY=VALUE. A name has only a to z, digits and hyphens, and begins with a letter. The keys, each at most once, are share, a whole number from 0 to 1000, and vibration, draft, noise and evaporation, which take what those options take"

  fn read(text: Str) -> RoomOption? {
    (name, rest) = text.cut(':')
    var room = RoomOption { name: try Name.of(name) }
    items = rest else return room
    for item in items.split(',') {
      (key, some(value)) = item.cut('=') else return none
      match key {
        "vibration" if room.vibration is none =>
          room.vibration = try Vibration.of(try value.to_float())
        "draft" if room.draft is none => room.draft = try Mass.read(value)
        "noise" if room.noise is none => room.noise = try Mass.read(value)
        "evaporation" if room.evaporation is none => room.evaporation = try Mass.read(value)
        "share" if room.share is none => room.share = try Share.of(try value.parse_digits(10))
        else => return none  // The key is unknown, or was already given.
      }
    }

    room
  }
}

// Fills in the keys that were left out from `usual`, the conditions of a plain run.
pub fn RoomOption.room(self, usual: Conditions) -> Room {
  conditions = Conditions {
    vibration: @vibration else usual.vibration,
    draft: @draft else usual.draft,
    noise: @noise else usual.noise,
    evaporation: @evaporation else usual.evaporation,
  }

  Room { name: @name, share: @share else 1, conditions }
}
