// A bench for revising a plant group, which shows what each decision does to its names.
import widgets/dialog
import widgets/toasts
import widgets/tooltips
import ./ghost { Ghost }
import ./keys
import ./lost_changes { LostChanges }
import ./name_form { NameForm }
import ./saving
import ./specimen_form { SpecimenForm }
import ./toolbar { Toolbar }
import ./workspace { Workspace }

// No handler saves the revision without first reading what another tab may have saved, and none
// has another way to write.
claim before saving.save(_, _) { saving.catch_up called }
claim never uses Storage.set except [saving.save, saving.discard_receipt]

view Page() {
  <div class="app" on.keydown={keys.press(event)}>
    <header class="masthead">
      <h1>"Lumping " <i>"&"</i> " Splitting"</h1>
      <p>"A name goes wherever its type specimen goes."</p>
      <Toolbar/>
    </header>
    <LostChanges/>
    <main><Workspace/></main>
    <Ghost/>
    <NameForm/>
    <SpecimenForm/>
    <dialog.ConfirmDialog/>
    <toasts.ToastList/>
    <tooltips.Tooltips delay={700ms}/>
  </div>
}
