import uploads
import widgets/dialog
import widgets/shortcuts
import widgets/toasts
import widgets/tooltips
import ./board/board { Board }
import ./panels/damage_notice { DamageNotice }
import ./panels/inspector { Inspector }
import ./panels/report { Report }
import ./panels/timeline { Timeline }
import ./panels/toolbar { Toolbar }
import ./panels/top_bar { TopBar }
import ./panels/unsaved_notice { UnsavedNotice }
import ./state/commands
import ./state/library
import ./state/set_aside
import ./state/sharing

// Saved work goes only once that's been confirmed.
claim before library.remove(_, _) { dialog.confirm returned true }
claim before library.discard(_) { dialog.confirm returned true }
claim before set_aside.remove(_) { dialog.confirm returned true }

view Page() {
  if library.is_ready { <Workshop/> }
}

view Workshop() {
  var keys = shortcuts.Listener()

  fn run_shortcut(event: KeyEvent) {
    // A dialog keeps its keys to itself, but a menu passes on those that it has no use for.
    if not Window.find("[role=menu]", "id").is_empty() { return }
    commands.run(@keys.press(event, commands.all) else return)
  }

  <div class="app dark" on.keydown={run_shortcut(event)}>
    <TopBar/>
    <main class="workbench">
      if not library.damaged.is_empty() { <DamageNotice/> }
      <Toolbar/>
      <uploads.DropZone
        class="board-holder"
        on.files={for file in value { sharing.open_file(file) }}
      >
        if not library.unsaved.is_empty() { <UnsavedNotice/> }
        <Board/>
      </uploads.DropZone>
      <Inspector/>
      <Timeline/>
    </main>
    <Report/>
    <dialog.ConfirmDialog/>
    <toasts.ToastList/>
    <tooltips.Tooltips/>
  </div>
}
