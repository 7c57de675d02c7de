import widgets/dialog
import widgets/tabs
import widgets/toasts
import widgets/tooltips
import ./controls { Controls }
import ./desk { Desk }
import ./game
import ./help { Help }
import ./keys
import ./library
import ./medal { Medal }
import ./more_tales { MoreTales }
import ./organ { SoundButton }
import ./playbill { Playbill }
import ./rules/tales { tales }
import ./sharing { BrowserCopier, Copier }
import ./stage { Stage }
import ./tale_bar { TaleBar }
import ./ticket { Ticket }
import ./typing
import ./workshop

with Copier = BrowserCopier {}

// Nothing deletes a tale until the player has said yes, so a link never does.
claim before library.remove(_) { dialog.confirm returned true }
claim before game.delete(_) { dialog.confirm returned true }

const tale_numbers = List.filled_by(tales.size, number => Int(number))

view Page() {
  <div
    class="fair dark"
    on.keydown={keys.hear_shortcut(event)}
    on.beforeinput={typing.refuse_browsers_undo(event)}
  >
    <header>
      <h1>"There " <em>"and"</em> " Back " <small>"Coaster"</small></h1>
      <tabs.Tabs
        id="tales"
        aria-label="Tales"
        items={tale_numbers}
        selected={game.tale_number else -1}
        on.select={game.open_tale(tales[value].id)}
      >
        view label(number) {
          "{number + 1}"
          <Medal id={tales[number].id} gold={tales[number].gold}/>
        }
      </tabs.Tabs>
      <MoreTales/>
      <div class="extras"><SoundButton/><Help/></div>
    </header>
    <main>
      <tabs.Panel id="tales" class="booth">
        <Playbill/>
        <div class="frame">
          <Stage/>
          <p class="turn-phone">"Turn your phone sideways for more room to draw."</p>
        </div>
        <Controls/>
        <div class="beside">
          if game.made is some(made) { <TaleBar made={made}/> }
          if workshop.is_arranging { <Desk/> } else { <Ticket/> }
        </div>
      </tabs.Panel>
    </main>
    <dialog.ConfirmDialog/>
    <tooltips.Tooltips/>
    <toasts.ToastList/>
  </div>
}
