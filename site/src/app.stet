import widgets/dialog
import ./diving { Diving }
import ./home { Home }
import ./records
import ./rules/chart { Chart, Eye }

type Screen = home | diving(Eye)

var screen = Screen.home

fn finish_dive(chart: Chart) {
  records.record(chart)
  @screen = :home
}

view Page() {
  match @screen {
    :home => <Home on.dive={@screen = :diving(value)}/>
    :diving(eye) => <Diving eye={eye} on.finish={finish_dive(value)} on.leave={@screen = :home}/>
  }
  <dialog.ConfirmDialog/>
}
