// Multimeter Fault Hunt: find what's wrong with a trailer's lamps, and see which readings helped.
import icons { Icon }
import widgets/dialog
import widgets/toasts
import widgets/tooltips
import ./debrief_screen { DebriefScreen }
import ./hunt_screen { HuntScreen }
import ./panels/field_guide { FieldGuide }
import ./panels/logbook { Logbook }
import ./rules/course { Course }
import ./state/game
import ./state/keys

table Book | title: Str {
  guide    | "Field guide"
  logbook  | "Logbook"
}

view Page() {
  var open_book: Book? = none

  <div class="dark workshop" on.keydown={keys.press(event)}>
    <header class="masthead">
      <h1><Icon name={icons.zap}/>"Multimeter Fault Hunt"</h1>
      <div class="segmented courses" role="group" aria-label="Course">
        for course in Course.all {
          <button aria-pressed={course == game.course} on.click={game.change_course(course)}>
            {course.label}
          </button>
        }
      </div>
      for book in Book.all {
        <button class="ghost" aria-label={book.title} on.click={@open_book = book}>
          <Icon name={if book == :guide { icons.book_open } else { icons.clipboard_list }}/>
          <span>{book.title}</span>
        </button>
      }
    </header>
    <main key={game.trailer_name}>
      if game.current.ending() is some(ending) {
        <DebriefScreen ending={ending}/>
      } else {
        <HuntScreen/>
      }
    </main>
    if @open_book is some(book) { <BookDialog book={book} on.close={@open_book = none}/> }
    <toasts.ToastList/>
    <tooltips.Tooltips/>
  </div>
}

view BookDialog(book: Book, on.close) {
  <dialog.Dialog class="book" aria-label={book.title} on.close={on.close()}>
    <header>
      <h2>{book.title}</h2>
      <button class="ghost icon" aria-label="Close" on.click={on.close()}>
        <Icon name={icons.x}/>
      </button>
    </header>
    match book {
      :guide => <FieldGuide/>
      :logbook => <Logbook course={game.course} scores={game.scores}/>
    }
  </dialog.Dialog>
}
