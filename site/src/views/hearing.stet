// A hearing about an old wall or an oath, and then what the answer cost.
import icons { Icon }
import ../game
import ../rules/estate { Answer, Bequest, Kind }
import ../rules/hearing { verdict }
import ../rules/stores { Account }
import ../stories/callers { call_about }
import ./parts { Amount, Entries, kind_icon, levels, ordinal }
import ./prospect { Figure }

table label(kind: Kind, answer: Answer) -> Str {
  :oath | :end  => "Pay the oath"
  :oath | :keep => "Put it off"
  :wall | :keep => "Keep the wall"
  :wall | :end  => "Give it up"
}

// Nothing falls due after the last life, so what's kept then only waits for the leaving.
table sequel(kind: Kind, answer: Answer, has_heir: Bool) -> Str {
  :oath | :end  | _     => "It will take no more."
  :oath | :keep | true  => "It goes on taking, and is paid on leaving."
  :oath | :keep | false => "It will be paid on leaving."
  :wall | :keep | true  => "It goes on giving, and is given up on leaving."
  :wall | :keep | false => "It will be given up on leaving."
  :wall | :end  | _     => "It will give no more."
}

pub view Hearing(bequest: Bequest) {
  legacy = bequest.legacy
  call = call_about(legacy)
  prospect = game.current.prospect(bequest) else panic("what is being heard still holds")
  answers: List<Answer> = if legacy.kind == :wall { [:keep, :end] } else { [:end, :keep] }

  <section class="telling">
    <p class="kicker">"A hearing · {call.caller.title} · From the {ordinal(bequest.maker)} life"</p>
    <h2 id="telling" tabindex="-1">{call.title}</h2>
    <p>{call.scene}</p>
    <p class="at-issue">
      <Icon name={kind_icon(legacy.kind)}/>
      <strong>"{legacy.title} "</strong>
      <small><Figure prospect={prospect}/></small>
    </p>
    <p class="witness">
      if game.current.lineage.ancestor(bequest.maker) is some(maker) {
        "{maker.shown_name()} remembers, and bears witness."
      } else {
        "Nobody remembers, so there is no witness."
      }
    </p>
  </section>
  <div class="actions choices">
    <p class="reminder">{call.title}</p>
    for answer in answers { <AnswerButton bequest={bequest} answer={answer}/> }
  </div>
}

view AnswerButton(bequest: Bequest, answer: Answer) {
  kind = bequest.legacy.kind
  account = game.current.account_of_answer(bequest, answer)

  <button
    type="button"
    class="plain choice answer answer-{answer.name}"
    on.click={game.play(:answer(answer))}
  >
    <span class="label">"{label(kind, answer)} "</span>
    for i, entry in account.entries key i { <Amount store={entry.store} amount={entry.amount}/> }
    <span class="terms">
      if account.after.kin == 0 {
        <b class="fatal">"No kin would be left."</b>
      } else {
        "Leaves {levels(account.after)}. {sequel(kind, answer, game.living.has_heir())}"
      }
    </span>
  </button>
}

pub view Heard(bequest: Bequest, account: Account) {
  kind = bequest.legacy.kind
  answer = bequest.answer else panic("what has been heard has an answer")

  <section class="telling">
    <p class="kicker">"A hearing · {call_about(bequest.legacy).title}"</p>
    <h2 id="telling" tabindex="-1">{verdict(kind, answer)}</h2>
    <Entries account={account}/>
    <p class="why">{sequel(kind, answer, game.living.has_heir())}</p>
  </section>
  <div class="actions">
    <button type="button" class="primary" on.click={game.play(:go_on)}>"See the caller off"</button>
  </div>
}
