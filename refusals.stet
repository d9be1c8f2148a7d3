// Why a call is refused. Callers get these types from ancestry.stet.
import ./layout { Category }

// Why a call that builds or changes a hierarchy was refused. In a cycle, each category would be a
// child of the next, and the last a child of the first.
pub type Refusal = unknown(Category) | cycle(List<Category>)

pub Refusal is Shown {
  fn text(self) -> Text {
    match self {
      :unknown(category) => "there is no category {category}"
      :cycle(categories) => "the categories {categories} would form a cycle"
    }
  }
}

// Why a link can't be removed. It isn't a case of Refusal, so that a caller who matches on the
// refusal of any other call needs no arm for it.
pub data NoLink { child: Category, parent: Category }

pub NoLink is Shown {
  fn text(self) -> Text { "there is no link from {@child} to {@parent}" }
}
