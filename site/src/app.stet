// An Arctic food web that a class builds, and then asks questions of.
import site
import widgets/dialog
import widgets/tabs
import widgets/toasts
import widgets/tooltips
import ./rules/food_web { FoodWeb }
import ./rules/species { can_be_seen }
import ./state/classroom
import ./state/editing
import ./state/gathering
import ./state/kept_web
import ./state/viewing
import ./views/copy_list { CopyList }
import ./views/file_menu { StorageWarnings }
import ./views/link_form { LinkForm }
import ./views/local_names { NameForm }
import ./views/notebook { Notebook }
import ./views/question_panel { QuestionPanel }
import ./views/season_bar { SeasonBar }
import ./views/species_card { SpeciesCard }
import ./views/species_form { SpeciesForm }
import ./views/stage { Stage }
import ./views/toolbar { Toolbar }
import ./views/trail_bar { TrailBar }
import ./views/welcome { Welcome }

// The site works from any folder, such as one on a school's own server.
const config = site.Config { base: "./" }

// Nothing that takes away many people's words at once happens without a yes.
claim before classroom.replace_web(_, _) { dialog.confirm returned true }
claim before classroom.remove_species(_) { dialog.confirm returned true }
claim before FoodWeb.remove_species(_, _) { dialog.confirm returned true }

// A web is only replaced without being kept after a yes to the question that says so.
claim before classroom.replace_web(_, must_keep) {
  must_keep or dialog.confirm(title: file_menu.no_room) returned true
}

// No form saves a name or a source that looks blank.
claim before classroom.put_species(_, typed, _) { can_be_seen(typed.name) }
claim before classroom.put_link(_, link, _) { can_be_seen(link.source) }
claim before classroom.put_name(_, name, _) { can_be_seen(name.text) and can_be_seen(name.source) }

// These are all the ways to change the web, so new code can't go around that yes by another.
claim never uses Storage.set except [
  classroom.put_species,
  classroom.move_species,
  classroom.nudge_species,
  classroom.remove_species,
  classroom.put_link,
  classroom.remove_link,
  classroom.put_name,
  classroom.remove_name,
  classroom.add_from_copies,
  classroom.replace_web,
  classroom.undo,
  classroom.redo,
]

// Whatever is saved goes through Undo's history, apart from the web that's kept.
claim never uses Storage.set except [
  classroom.change,
  classroom.undo,
  classroom.redo,
  kept_web.keep,
]

view Page() {
  <div class="page">
    <header>
      <h1>"Who Eats Whom " <span>"Up North"</span></h1>
      <tabs.Tabs
        id="screens"
        aria-label="Screens"
        items={viewing.Screen.all}
        selected={viewing.screen}
        on.select={viewing.show(value)}
      >
        view label(screen) { {screen.label} }
      </tabs.Tabs>
      <Toolbar/>
    </header>
    <StorageWarnings/>
    <main>
      <tabs.Panel id="screens">
        if viewing.screen == :notebook { <Notebook/> } else { <Workspace/> }
      </tabs.Panel>
    </main>
    match editing.form {
      some(:species(id)) => <SpeciesForm key={id} id={id}/>
      some(:link(id, pair)) => <LinkForm key={id} id={id} pair={pair}/>
      some(:name(id, subject)) => <NameForm key={id} id={id} subject={subject}/>
      none => {}
    }
    if gathering.is_open { <CopyList/> }
    <dialog.ConfirmDialog/>
    <toasts.ToastList/>
    <tooltips.Tooltips/>
  </div>
}

view Workspace() {
  task scroll_to_top {
    restart on viewing.screen, viewing.trail.here()

    Window.scroll("details", 0, 0)
  }

  <div class="workspace">
    <section class="picture" aria-label="Picture">
      <SeasonBar/>
      <Stage/>
      <TrailBar/>
    </section>
    <aside id="details" aria-label="Details" tabindex="-1">
      if viewing.screen == :what_if {
        <QuestionPanel/>
      } else if viewing.center is some(id) {
        <SpeciesCard key={id} id={id}/>
      } else {
        <Welcome/>
      }
    </aside>
  </div>
}
