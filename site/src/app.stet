import widgets/tooltips
import ./keys
import ./map/base_map { BaseMap }
import ./panels/briefing { Briefing, Readouts }
import ./panels/message_bar { MessageBar }
import ./panels/ratings { ResultCard, ShiftPicker }
import ./play

view Page() {
  <div class="app dark" on.keydown={keys.hear(event)}>
    <header class="top"><h1>"One Door at a Time"</h1><ShiftPicker/></header>
    <main class="layout">
      <Briefing/>
      <BaseMap/>
      if play.has_won and play.is_settled { <ResultCard/> }
      <MessageBar/>
      <Readouts/>
    </main>
    <tooltips.Tooltips/>
  </div>
}
