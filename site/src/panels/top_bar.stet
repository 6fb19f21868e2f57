// The bar along the top of the page.
import icons { Icon }
import uploads
import ../state/commands
import ../state/library
import ../state/sharing
import ../state/sketch
import ./help { Help }
import ./maps_menu { MapsMenu }

pub view TopBar() {
  var shows_help = false

  <header class="top-bar">
    <img src="/icon.svg" alt="" width="28" height="28"/>
    <h1>"Where the Teams Meet"</h1>
    <MapsMenu/>
    <input
      class="map-name"
      aria-label="Map name"
      placeholder="Untitled map"
      dir="auto"
      maxlength="60"
      autocomplete="off"
      key={library.open_id}
      value={sketch.map.name}
      on.change={sketch.change(it => it.rename(value))}
    />
    <uploads.FileButton
      class="ghost"
      aria-label="Open a file"
      accept=".json"
      on.files={for file in value { sharing.open_file(file) }}
    >
      <Icon name={icons.folder_open}/><span class="words">"Open a file"</span>
    </uploads.FileButton>
    <button class="ghost" aria-label="Copy link" on.click={sharing.copy_link()}>
      <Icon name={icons.link}/><span class="words">"Copy link"</span>
    </button>
    <span class="grows"></span>
    <button
      class="ghost icon"
      aria-label="Undo"
      data-tip="Undo"
      disabled={not sketch.can_undo}
      on.click={commands.run(:undo)}
    >
      <Icon name={icons.undo_2}/>
    </button>
    <button
      class="ghost icon"
      aria-label="Redo"
      data-tip="Redo"
      disabled={not sketch.can_redo}
      on.click={commands.run(:redo)}
    >
      <Icon name={icons.redo_2}/>
    </button>
    <button class="ghost icon" aria-label="Help" data-tip="Help" on.click={@shows_help = true}>
      <Icon name={icons.circle_question_mark}/>
    </button>
  </header>
  if @shows_help { <Help on.close={@shows_help = false}/> }
}
