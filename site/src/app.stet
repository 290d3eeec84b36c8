import ./map { TrafficMap }
import ./top_bar { TopBar }

view Page() {
  <div>
    <TopBar/>
    <main class="console">
      <TrafficMap/>
    </main>
  </div>
}
