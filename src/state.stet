// The stored data. Each change is synced to disk before its response is sent.
import error
import server/saved_state { Tx }
import server/store

const name_characters =
  ascii_set_where(c => c is 'a'..='z' | 'A'..='Z' | '0'..='9' | '.' | '_' | '-')

// Such as a commit's hash or a release's number. It's a part of the build's paths.
pub type BuildName = Text
  where 1 <= it.size <= 64 and it.skip(0, name_characters) == it.size and not it.starts_with("."),
    "must be 1 to 64 letters, digits, dots, dashes or underscores, and not start with a dot"

// A number of claims.
pub type TurnLimit = Int where 1 <= it <= 100_000

// A number of sequences to run.
pub type Budget = Int where 1 <= it <= 1_000_000_000

// One compiled version of the file system. Its branch numbers mean nothing in any other.
pub data Build {
  turn_within: TurnLimit,  // Each seed gets a turn within this many claims.
  max_budget: Budget,      // the most effort that one claim is given
  rest_after: Budget,      // A seed rests after this much effort has yielded nothing.
  is_open: Bool = true,
}

pub type State { pub builds: store.Table<Text, Build> = store.Table() }
pub State is store.Tables

pub const database = saved_state.Database<State>.new()

pub State is saved_state.Stored {
  fn rules(_before: State, _after: State, edit _tx: Tx) {}
}

pub fn State.build(self, name: Str) -> Build { error.found(@builds.get(name)) }
