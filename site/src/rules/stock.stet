// All the fabric that's been counted, which a pasted line or a new name is checked against.
import ./name_history { EarlierName }
import ./plan { Order }
import ./project { Project }
import ./roll { Roll }

// Each part keeps some fabric from being counted twice, so none has a default.
pub data Stock {
  rolls: List<Roll>,
  orders: List<Order>,
  cut_orders: List<Order>,
  earlier_names: List<EarlierName>,
}

// What a paste meets when it starts a new board.
pub const no_stock = Stock { rolls: [], orders: [], cut_orders: [], earlier_names: [] }

pub fn Stock.of(project: Project) -> Stock {
  Stock {
    rolls: project.board.rolls(),
    orders: project.orders,
    cut_orders: project.cut_orders,
    earlier_names: project.earlier_names,
  }
}
