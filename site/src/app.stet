import ./beliefs { Beliefs }
import ./map { TrafficMap }
import ./record_editor { RecordEditor }
import ./session { Sheet }
import ./top_bar { TopBar }
import ./trace { TraceDialog }

view Page() {
  <div>
    <TopBar/>
    <main class="console">
      <TrafficMap/>
      <Beliefs/>
    </main>
    if session.sheet is some(sheet) { <OpenSheet sheet={sheet}/> }
  </div>
}

view OpenSheet(sheet: Sheet) {
  match sheet {
    :trace(provider, name) => <TraceDialog provider={provider} name={name}/>
    :record(name) => <RecordEditor name={name}/>
  }
}
