// A room that the balance may stand in.
import ./weighing { Conditions }

// How much of the work is done in a room.
pub type Share = Int where 0 <= it <= 1000

// Only the one room of a plain run, which is a run without --room, has no name.
pub data Room { name: Text?, share: Share, conditions: Conditions }

pub fn Room.is_working(self) -> Bool { @share > 0 }

// The line that describes the room, above a report or a trace.
pub fn Room.line(self) -> Text {
  Conditions { vibration, draft, noise, evaporation } = @conditions
  label = if @name is some(name) { "{name}, share {@share}: " } else { "" }
  "Room:    {label}vibration {vibration} um/s^2, draft {draft}, noise {noise}, evaporation up to {evaporation}/s"
}
