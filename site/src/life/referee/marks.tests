// Checks that the history has each ransom and each failed haggle of the last 20 minutes, just once.
import ../history { Mark }
import ../world { World }
import ./snapshot { Sale, Snapshot }

pub data Marks { kept: List<Mark> = [] }

pub fn Marks.check_tick(edit self, before: Snapshot, world: World, sales: [Sale]) {
  at = world.ticker.ticks
  for id, monkey in before.monkeys {
    if sales.first_where(sale => sale.seller == id) is some(sale) {
      @kept.push(Mark { at, kind: sale.kind, price: sale.price, outcome: :ransom(monkey.gang) })
    } else if monkey.task is :haggling(talks) and world.monkeys[id].task is :hanging_up(item) {
      @kept.push(Mark {
        at,
        kind: world.kind_of(item),
        price: talks.demand.asking,
        outcome: :failure,
      })
    }
  }

  if @kept.first() is some(oldest) and at - oldest.at > 1200 * 60 {
    @kept.retain(mark => at - mark.at <= 1200 * 60)
  }

  @check(world)
}

pub fn Marks.check(self, world: World) { expect world.history.marks == @kept }
