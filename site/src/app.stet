import ./keys
import ./map/base_map { BaseMap }
import ./panels/briefing { Briefing, Readouts }
import ./panels/message_bar { MessageBar }

view Page() {
  <div class="app dark" on.keydown={keys.hear(event)}>
    <header class="top"><h1>"One Door at a Time"</h1></header>
    <main class="layout">
      <Briefing/>
      <BaseMap/>
      <MessageBar/>
      <Readouts/>
    </main>
  </div>
}
