// What's waiting for the compliance officer, apart from the holds themselves.
import ../../src/blocks { Unattended }
import ../../src/people { Absence }
import ../../src/spray_review
import ../../src/waits

pub view Attention() {
  live unattended = Server.blocks.unattended()
  live queried = Server.spray_review.waiting()
  live all = Server.waits.whole_table()
  live blanks =
    @all?.products.sum(product => product.sheet.waits.count(wait => wait.days is none)) else 0

  if @unattended is some(unattended) {
    for absence in Absence.all key absence {
      <UnattendedBlocks
        warning={warning_of(absence)}
        listed={unattended.filter(it => it.absences.has(absence))}
      />
    }
  }
  for spray in @queried else [] {
    <p class="alert">
      <span>
        "{spray.remark.author} says that "
        <a href="/blocks/{spray.block_id}">{spray.spray}</a>
        " is a mistake: “{spray.remark.text}”"
      </span>
    </p>
  }
  if @blanks > 0 {
    <p class="alert">
      <span>
        "{@blanks.with_noun("wait isn't", "waits aren't")} set, which closes a market to any fruit with that spray. "
        <a href="/waits">"Enter the waits"</a>
      </span>
    </p>
  }
}

fn warning_of(absence: Absence) -> Text {
  match absence {
    :disabled => "A disabled grower can't log sprays. Hand these blocks to someone who can:"
    :yet_to_accept => "A grower who hasn't accepted their invitation can't log sprays. Invite them again, or hand these blocks to someone who can:"
  }
}

view UnattendedBlocks(warning: Str, listed: [Unattended]) {
  if not listed.is_empty() {
    <div class="alert warning unattended">
      <div class="stack tight">
        <span>{warning}</span>
        <ul>
          for block in listed {
            <li><a href="/blocks/{block.id}">{block.title}</a> ", grown by {block.grower}"</li>
          }
        </ul>
      </div>
    </div>
  }
}
