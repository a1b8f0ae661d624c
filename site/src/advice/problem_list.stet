// The list of what has to be put right. Choosing a problem finds it on the board.
import icons { Icon }
import extra/data_table/cells { Cell }
import ../board/cursor
import ../board/scrolling
import ../rules/problems { Problem }
import ../store
import ../words
import ./advisor
import ./pressing { AdviceButton }

pub view ProblemList() {
  <ul tabindex="-1">
    for position, problem in advisor.problems key position {
      <li>
        <AdviceButton
          purpose={:choose(problem)}
          class="plain problem"
          aria-current={advisor.current == problem}
          on.click={show(problem)}
        >
          match problem {
            :train(_, _, :overrun(_, _)) => <Icon name={icons.flag}/>
            :train(_, _, :clash(_)) => <Icon name={icons.wrench}/>
            :train(_, _, :unknown_code) => <Icon name={icons.circle_question_mark}/>
            :train(_, _, _) => <Icon name={icons.map_pin_off}/>
            :overfull(_) => <Icon name={icons.warehouse}/>
            :cover(_, _) => <Icon name={icons.calendar_x}/>
          }
          <span>{words.problem(problem, store.plan, store.forecast)}</span>
        </AdviceButton>
      </li>
    }
  </ul>
}

pub fn show(problem: Problem) {
  advisor.choose(problem)
  line = match problem {
    :train(index, _, _) => some(index)
    :overfull(night) => store.forecast.tracks.find_where(track => track.takes_road(night))
    :cover(_, _) => cursor.cell?.line
  }

  at = Cell { line: line else return, column: problem.day() }
  cursor.go_to(at)
  scrolling.jump_to(at)
}
