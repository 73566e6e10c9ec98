// The stored data, and the rules that every change to it follows.
import server/saved_state { Tx }
import server/store
import ./features { Features }

// What a label says: a product's SKU, or the name of a bin or an aisle. It's safe in a URL's path.
pub type Code = Text
  where is_code(it),
    "must be 1 to 64 letters, digits, dots, hyphens or underscores, with no dot first"

fn is_code(text: Str) -> Bool {
  1 <= text.size <= 64
    and not text.starts_with(".")
    and text.bytes.all(byte => byte.is_letter() or byte.is_digit() or byte is '.' | '-' | '_')
}

pub data Product { name: Text, features: Features }

pub type State {
  pub products: store.Table<Text, Product> = store.Table(),  // by SKU
}

pub State is store.Tables

pub const database = saved_state.Database<State>.new()

pub State is saved_state.Stored {
  fn rules(_before: State, after: State, edit _tx: Tx) { State { products: _ } = after }
}
