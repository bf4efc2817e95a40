import icons { Icon }
import widgets/tabs
import ./bench
import ./chart { Layer }
import ./comparison { Pair }
import ./curve_editor { CurveEditor }
import ./plot
import ./screen { Screen, max_screens }
import ./screen_dialogs { AddScreen, RenameScreen }

pub view ScreensPanel() {
  <section class="panel screens" aria-label="The screens" tabindex="-1">
    <header>
      <hgroup>
        <h2>"What each screen passes"</h2>
        <p>"The chance that each size gets through."</p>
      </hgroup>
      <Buttons/>
    </header>
    if bench.shown is some(pair) {
      <Editor pair={pair}/>
    } else {
      <p class="empty">"Add a screen to close the loop."</p>
    }
  </section>
}

view Buttons() {
  var is_adding = false
  var renaming: Screen? = none

  <div class="row">
    if bench.shown is some(pair) {
      <ScreenButton screen={pair.screen} on.click={@renaming = pair.screen}>"Rename"</ScreenButton>
      <ScreenButton screen={pair.screen} on.click={bench.remove_screen(pair.screen.id)}>
        "Remove"
      </ScreenButton>
    }
    <button class="small" disabled={bench.mill.rack.is_full()} on.click={@is_adding = true}>
      if bench.mill.rack.is_full() {
        "{max_screens} screens at most"
      } else {
        <Icon name={icons.plus}/>
        "Add screen"
      }
    </button>
  </div>
  if @is_adding { <AddScreen on.close={@is_adding = false}/> }
  if @renaming is some(screen) {
    <RenameScreen key={screen.id} screen={screen} on.close={@renaming = none}/>
  }
}

// Pressing a button enters what was being typed, which may make another screen the best. The one
// that was showing is kept in the loop, so that it's still the one there when the click comes.
view ScreenButton(screen: Screen, children: view(), ...button) {
  <button class="ghost small" on.pointerdown={bench.keep_in_loop(:screen(screen.id))} ...>
    children()
  </button>
}

view Editor(pair: Pair) {
  screen = pair.screen

  <tabs.Tabs
    id="screens"
    aria-label="The screen in the loop"
    items={bench.mill.rack.screens.map(it => it.id)}
    selected={screen.id}
    on.select={bench.choose(pair.setting.id, value)}
  >
    view label(id) {
      <span class="swatch screen-{id}"></span>
      {bench.mill.rack.find(id)?.name else ""}
    }
  </tabs.Tabs>
  <tabs.Panel id="screens" class="editing screen-{screen.id}">
    <CurveEditor
      key={screen.id}
      part={:screen(screen.id)}
      curve={screen.held}
      line={pair.line}
      scale={:passing}
    >
      <Backdrop shown={pair}/>
    </CurveEditor>
  </tabs.Panel>
}

view Backdrop(shown: Pair) {
  live heaps = plot.heaps(bench.grind, shown.line)

  <Layer>
    <path class="heap going-around" d={@heaps.ground}/>
    <path class="heap to-the-bag" d={@heaps.passed}/>
    for other in bench.pairs if other.screen.id != shown.screen.id key other.screen.id {
      <path class="other screen-{other.screen.id}" d={plot.line(other.line, :passing)}/>
    }
  </Layer>
  <ul class="legend">
    <li class="to-the-bag"><span class="swatch"></span>"To the bag"</li>
    <li class="going-around"><span class="swatch"></span>"Reground"</li>
  </ul>
}
