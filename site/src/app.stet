import ./beliefs { Beliefs }
import ./cast { Service }
import ./mail_log { MailLog }
import ./map { TrafficMap }
import ./record_editor { RecordEditor }
import ./scoreboard { MailTotals, VisitorTotals }
import ./server_card { ServerCard }
import ./server_dialogs { ForwardingEditor, PlugDialog }
import ./session { Sheet }
import ./timeline { Timeline }
import ./top_bar { TopBar }
import ./trace { TraceDialog }

view Page() {
  <div>
    <TopBar/>
    <main class="console">
      <div class="overview"><Timeline/><VisitorTotals/><MailTotals/></div>
      <div class="stage">
        <TrafficMap/>
        <div class="cards">
          for service in Service.all { <ServerCard service={service}/> }
        </div>
      </div>
      <Beliefs/>
    </main>
    if session.sheet is some(sheet) { <OpenSheet sheet={sheet}/> }
  </div>
}

view OpenSheet(sheet: Sheet) {
  match sheet {
    :trace(provider, name) => <TraceDialog provider={provider} name={name}/>
    :record(name) => <RecordEditor name={name}/>
    :forwarding(service) => <ForwardingEditor service={service}/>
    :plug(service) => <PlugDialog service={service}/>
    :mail_log => <MailLog/>
  }
}
