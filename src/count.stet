// A number of parse trees, which is exact however large it is.
import big { Nat }

pub type Count = finite(Nat) | infinite

pub fn Count.of(number: u64) -> Count { :finite(Nat.from_u64(number)) }

pub Count is Shown {
  fn text(self) -> Text {
    match self {
      :finite(number) => number.decimal()
      :infinite => "infinite"
    }
  }
}
