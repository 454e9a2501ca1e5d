// The saved data, and the changes that can be made to it.
import server/saved_state
import server/store
import ./sheet { Word }

const max_nights = 50_000

pub data Night { opened: Moment }

// Why a stage manager's command wasn't carried out.
pub table Refusal | message: Str {
  name_taken      | "there's already a night with that name"
  full            | "there's no room for more"
}

pub type State { nights: store.Table<Text, Night> = store.Table(max_rows: max_nights) }

pub State is store.Tables

pub const database = saved_state.Database<State>.new()

pub State is saved_state.Stored {
  fn rules(_before: State, _after: State, edit _tx: saved_state.Tx) {}
}

pub fn State.open_night(edit self, name: Word, opened: Moment) fails Refusal {
  if @nights.has(name) { fail :name_taken }
  if @nights.size() >= max_nights { fail :full }
  @nights.insert(name, Night { opened })
}
