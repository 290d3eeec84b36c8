import widgets/dialog
import widgets/shortcuts
import widgets/toasts
import ./beliefs { Beliefs }
import ./cast { Service }
import ./guide { Guide }
import ./help { Help }
import ./journal { Journal }
import ./mail_log { MailLog }
import ./map { TrafficMap }
import ./plan_panel { PlanPanel }
import ./record_editor { RecordEditor }
import ./report { Report }
import ./scenarios { ScenarioChooser }
import ./scoreboard { MailTotals, VisitorTotals }
import ./server_card { ServerCard }
import ./server_dialogs { ForwardingEditor, PlugDialog }
import ./session { Sheet }
import ./take_back_dialog { TakeBackDialog }
import ./timeline { Timeline }
import ./top_bar { TopBar }
import ./trace { TraceDialog }

// A plain toast can't be taken back, so it could outlive the game that it's about.
claim before toasts.show(_, _, _) { false }

// A game is never thrown away unasked. The list of scenarios is a question itself, and a game that
// has been won leaves nothing to mend.
claim before session.restart() { dialog.confirm returned true }
claim never uses session.start except [session.restart, ScenarioChooser, report.MoveOn]

view Page() {
  var keys = shortcuts.Listener()

  <div on.keydown={if @keys.press(event, help.commands) is some(command) { help.run(command) }}>
    <TopBar/>
    <main class="console">
      <div class="overview"><Timeline/><VisitorTotals/><MailTotals/></div>
      <div class="stage">
        <Guide/>
        <TrafficMap/>
        <div class="cards">
          for service in Service.all { <ServerCard service={service}/> }
        </div>
      </div>
      <Beliefs/>
      <PlanPanel/>
      <Journal/>
    </main>
    if session.sheet is some(sheet) { <OpenSheet sheet={sheet}/> }
    <dialog.ConfirmDialog/>
    <toasts.ToastList/>
  </div>
}

view OpenSheet(sheet: Sheet) {
  match sheet {
    :trace(provider, name) => <TraceDialog provider={provider} name={name}/>
    :record(name) => <RecordEditor name={name}/>
    :forwarding(service) => <ForwardingEditor service={service}/>
    :step(timed) => match timed.change {
      :set_record(name, _) => <RecordEditor name={name} step={timed} key={timed.id}/>
      :forward(service, _) => <ForwardingEditor service={service} step={timed} key={timed.id}/>
    }
    :plug(service) => <PlugDialog service={service}/>
    :take_back(chosen) => <TakeBackDialog chosen={chosen}/>
    :mail_log => <MailLog/>
    :scenarios => <ScenarioChooser/>
    :report => <Report/>
    :help => <Help/>
  }
}
