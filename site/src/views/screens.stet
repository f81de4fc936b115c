// The tabs that choose a way of looking at the board, and the one that's chosen.
import widgets/tabs
import ../desk
import ./cutting_plan { CuttingPlan }
import ./order_strip { OrderStrip }
import ./orders { Orders }
import ./roll_table { RollTable }
import ./shade_board { ShadeBoard }
import ./shade_map { ShadeMap }
import ./welcome { EmptyBoard }

pub table Screen | label: Str {
  board          | "Board"
  orders         | "Cutting plan"
  map            | "Shade map"
  rolls          | "Rolls"
}

var screen = Screen.board

pub view ScreenTabs() {
  <tabs.Tabs
    id="screens"
    aria-label="Views"
    items={Screen.all}
    selected={@screen}
    on.select={@screen = value}
  >
    view label(tab) {
      {tab.label}
      if tab == :orders and not desk.outcomes.is_empty() {
        <span class="badge" class.warning={desk.served < desk.outcomes.size} aria-hidden="true">
          "{desk.served}/{desk.outcomes.size}"
        </span>
      }
    }
  </tabs.Tabs>
}

pub view ChosenScreen() {
  <tabs.Panel id="screens" class="screen">
    match @screen {
      :board => {
        if desk.rolls.is_empty() { <EmptyBoard/> } else { <ShadeBoard/> }
        if not desk.rolls.is_empty() or not desk.outcomes.is_empty() {
          <OrderStrip on.open={@screen = :orders}/>
        }
      }
      :map => <ShadeMap/>
      :rolls => <RollTable/>
      :orders => <div class="planning"><Orders/><CuttingPlan/></div>
    }
  </tabs.Panel>
}
