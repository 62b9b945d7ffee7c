// What can be put on the stage.
import ./design { Design }
import ./masks { Act }
import ./secret { Expression, Secret }

pub type Bill = act(Act)

pub fn Bill.design(self) -> Design {
  match self {
    :act(act) => act.design()
  }
}

pub fn Bill.secret(self) -> Secret {
  match self {
    :act(act) => Secret.from_seed(act.seed)
  }
}

pub fn Bill.title(self) -> Text {
  match self {
    :act(act) => act.title
  }
}

pub fn Bill.name_of(self, expression: Expression) -> Text {
  match self {
    :act(act) => if expression == :first { act.first_name } else { act.second_name }
  }
}
