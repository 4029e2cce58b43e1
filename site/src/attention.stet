// What's waiting for the compliance officer, apart from the holds themselves.
import ../../src/spray_review
import ../../src/waits

pub view Attention() {
  live queried = Server.spray_review.waiting()
  live all = Server.waits.whole_table()
  live blanks =
    @all?.products.sum(product => product.sheet.waits.count(wait => wait.days is none)) else 0

  for spray in @queried else [] {
    <p class="alert">
      <span>
        "{spray.remark.author} says that "
        <a href="/blocks/{spray.block_id}">{spray.spray}</a>
        " is a mistake: “{spray.remark.text}”"
      </span>
    </p>
  }
  if @blanks > 0 {
    <p class="alert">
      <span>
        "{@blanks.with_noun("wait isn't", "waits aren't")} set, which closes a market to any fruit with that spray. "
        <a href="/waits">"Enter the waits"</a>
      </span>
    </p>
  }
}
