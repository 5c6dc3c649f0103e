// A number of parse trees, which is exact however large it is.
import big { Nat }

pub type Count = finite(Nat) | infinite

pub fn Count.of(number: u64) -> Count { :finite(Nat.from_u64(number)) }

pub fn Count.is_one(self) -> Bool {
  claim result == (self is :finite(number) and number.value() == 1)

  self is :finite(number) and number.to_u64() == 1
}

pub Count is Shown {
  fn text(self) -> Text {
    match self {
      :finite(number) => number.decimal()
      :infinite => "infinite"
    }
  }
}
