// The kitchen as it's being chosen in New morning, and whether a game can be dealt in it.
import ./deal { Workload, can_deal }
import ./equipment { Station }
import ./kitchen { Kitchen, Order, OrderLength, special_order_label, standard_kitchens }
import ./slots { Slot }

pub type KitchenOption = standard(Kitchen) | special_order

pub const kitchen_options: List<KitchenOption> =
  standard_kitchens.map(kitchen => KitchenOption.standard(kitchen)) + [KitchenOption.special_order]

pub table KitchenOption.label(self) -> Str {
  :standard(kitchen) => kitchen.label()
  :special_order     => special_order_label
}

// The order's three choices are kept while another option is chosen. They aren't an `Order` yet,
// since they may run past 7:00.
pub data KitchenChoice { option: KitchenOption, station: Station, start: Slot, length: OrderLength }

const default_order = Order { station: :oven, start: 12, length: 3 }

// It opens on the empty kitchen, with any order of the game that's being played ready to use again.
pub fn KitchenChoice.new(being_played: Kitchen) -> KitchenChoice {
  order = if being_played is :special_order(current) { current } else { default_order }
  KitchenChoice {
    option: :standard(:empty),
    station: order.station,
    start: order.start,
    length: order.length,
  }
}

pub type Ruling = too_late | no_even_lists(Kitchen) | accepted(Kitchen)

pub table Ruling.kitchen(self) -> Kitchen? {
  :too_late                                     => none
  :no_even_lists(kitchen) or :accepted(kitchen) => kitchen
}

pub fn KitchenChoice.ruling(self, workload: Workload) -> Ruling {
  claim (result == :too_late) == (@option == :special_order and @start + @length > 24)

  // It's about just the kitchen that was chosen, and refuses that only if it can't be dealt.
  claim if result.kitchen() is some(kitchen) {
    (result is :accepted(_)) == can_deal(workload, kitchen) and match @option {
      :standard(chosen) => kitchen == chosen
      :special_order => kitchen is :special_order(order)
        and (order.station, order.start, order.length) == (@station, @start, @length)
    }
  }

  kitchen: Kitchen = match @option {
    :standard(chosen) => chosen
    :special_order => :special_order(Order.checked(@station, @start, @length) else return :too_late)
  }

  if can_deal(workload, kitchen) { :accepted(kitchen) } else { :no_even_lists(kitchen) }
}
