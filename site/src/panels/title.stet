// The first screen, where a course is chosen.
import ../bests
import ../game
import ../rules/course { Course, pitch }
import ../rules/crate { full_crate }
import ../rules/medal { Medal }
import ./menus { Choice }

pub view Title() {
  <header>
    <h1><span>"Pave out,"</span> " " <span>"ride back"</span></h1>
    <p>
      "Steer a paver’s slow, floating plate to fill the hollows and build your ramps. "
      match game.kind {
        :race => "Then race a motorcycle home on exactly the road you left behind."
        :egg_run => "Then carry {full_crate} eggs home on exactly the road you left behind."
      }
    </p>
    <Choice request={:switch_kind}/>
    <Choice request={:bring_back}/>
  </header>
  <nav aria-label="Courses">
    for course in Course.all { <CourseCard course={course}/> }
  </nav>
}

view CourseCard(course: Course) {
  live is_next = Course.all.first_where(other => bests.best_on(game.kind, other) is none) == course

  // Switching the kind changes which course is next, and that mustn't move the focus.
  var was_next = @is_next

  <button
    class="plain course"
    class.next={@is_next}
    id="course-{course.name}"
    aria-label={course.title}
    autofocus={@was_next}
    on.click={game.begin(course)}
  >
    <strong>{course.title}</strong>
    <small>"{course.yards} yards · {course.tons} tons"</small>
    <span class="pitch">{pitch(course)}</span>
    <span class="standing">
      if bests.best_on(game.kind, course) is some(best) {
        medal = Medal.won(course, best)
        <span class="medal {medal.name}">{medal.title}</span>
        <b>{best.total().with_commas()}</b>
      } else {
        <b>"Play →"</b>
      }
    </span>
  </button>
}
