// What can be put on the stage.
import ./design { Design }
import ./masks { Act }
import ./secret { Expression, Secret }

// A gift is a pair that came in a link.
pub type Bill = act(Act) | own(Design) | gift(Design)

pub fn Bill.design(self) -> Design {
  match self {
    :act(act) => act.design()
    :own(design) | :gift(design) => design
  }
}

pub fn Bill.secret(self) -> Secret {
  match self {
    :act(act) => Secret.from_seed(act.seed)
    :own(design) | :gift(design) => design.secret()
  }
}

pub fn Bill.title(self) -> Text {
  match self {
    :act(act) => act.title
    :own(_) => "Your pair"
    :gift(_) => "A friend's pair"
  }
}

pub fn Bill.name_of(self, expression: Expression) -> Text {
  match self {
    :act(act) => if expression == :first { act.first_name } else { act.second_name }
    :own(_) | :gift(_) => "The {expression.name} face"
  }
}

// Only a mask's faces have names of their own.
pub fn Bill.face_names(self) -> (Text, Text)? {
  if self is :act(_) { (@name_of(:first), @name_of(:second)) } else { none }
}
