// The name of an item, an extra or a discount.
import unicode

// The key is made once, since each void may be compared with every item above it.
pub type Name { printed: Text, key: Text }

pub fn Name.new(printed: Str) -> Name {
  Name { printed, key: unicode.fold_simple(printed.replace(" ", "")) }
}

// A name can wrap at a different place each time that it's printed, so its spaces don't count.
pub fn Name.is_same_as(self, other: Name) -> Bool { @key == other.key }

pub Name is Equal

pub Name is Shown {
  fn text(self) -> Text { @printed }
}

pub Name is FromText {
  fn read(text: Str) -> Name? { Name.new(text) }
}

expect Name("Crème brûlée").is_same_as(Name("CRÈME BR ÛLÉE"))
expect not Name("Tea").is_same_as(Name("Teas"))
