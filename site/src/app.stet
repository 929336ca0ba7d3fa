import widgets/dialog
import widgets/toasts
import ./diving { Diving }
import ./eye_card
import ./home { Home }
import ./records
import ./rules/chart { Chart, Eye }
import ./theater { Theater }

// No screen forgets a map unless the player has just agreed to it.
claim before records.forget(_) { dialog.confirm returned true }

// Nor does one give a map up for a poorer one.
claim before records.record(_, given_up) { given_up is none or dialog.confirm returned true }

// Only a dive saves a map, and only a card forgets one. So a seat check can't change either eye's.
claim never uses records.record except [Diving]
claim never uses records.forget except [eye_card.EyeCard]

// A map is new if the tricks have opened straight from its dive.
type Screen = home | diving(Eye) | theater(chart: Chart, is_new: Bool)

var screen = Screen.home

view Page() {
  match @screen {
    :home => <Home on.dive={@screen = :diving(value)} on.watch={@screen = :theater(value, false)}/>
    :diving(eye) => <Diving
      eye={eye}
      on.keep_new={@screen = :theater(value, true)}
      on.keep_old={@screen = :theater(value, false)}
      on.leave={@screen = :home}
    />
    :theater(chart, is_new) => <Theater
      chart={chart}
      is_new={is_new}
      on.remap={@screen = :diving(chart.eye)}
      on.leave={@screen = :home}
    />
  }

  // In a dive or a seat check, the lure could vanish behind a toast. So the tricks show their own.
  if @screen is :home { <toasts.ToastList/> }
  <dialog.ConfirmDialog/>
}
