// A clearance statement, to print for a buyer.
import browser
import icons { Icon }
import ../../share/dates
import ../../src/records { Statement }
import ../../src/statements { StatementPage }
import ./layout { Shell }
import ./parts

view StatementScreen(id: Text, number: Int) at "/consignments/{id}/statements/{number}" in Shell {
  live page = await Server.statements.one(id, number)
  live statement = @page.statement
  live is_valid = @page.faults.is_empty()

  // A browser prints the title on every sheet.
  <title>
    "{@statement.reference}, statement {number}{if @is_valid { "" } else { ": Not valid" }}"
  </title>
  <header>
    <h1>"Clearance statement {number}"</h1>
    <a class="button screen-only" href="/consignments/{id}">"Back to {@statement.reference}"</a>
    <button class="primary screen-only" on.click={Window.print()}>
      <Icon name={icons.printer}/>"Print"
    </button>
  </header>
  <Validity page={@page}/>
  <dl class="particulars">
    <div><dt>"Consignment"</dt><dd>{@statement.reference}</dd></div>
    <div><dt>"Market"</dt><dd>{@statement.market}</dd></div>
    <div><dt>"Buyer"</dt><dd>{@statement.buyer}</dd></div>
    <div><dt>"Vessel"</dt><dd>{@statement.vessel}</dd></div>
    <div><dt>"Issued by"</dt><dd>{@statement.issuer}</dd></div>
    <div>
      <dt>"Issued on"</dt><dd>"{parts.day_and_time(@statement.issued_at)}, New Zealand time"</dd>
    </div>
  </dl>
  <StatedPallets statement={@statement} is_valid={@is_valid}/>
}

view Validity(page: StatementPage) {
  <div
    class="banner tinted validity"
    data-status={if page.faults.is_empty() { "cleared" } else { "at_risk" }}
  >
    <hgroup role="status">
      if page.faults.is_empty() {
        <h2>"Valid"</h2>
        <p>
          "Every pallet below is cleared for {page.statement.market}, as checked on {parts.day_and_time(page.checked_at)}."
        </p>
      } else {
        <h2>"Not valid"</h2>
        for i, fault in page.faults key i { <p>{fault}</p> }
      }
    </hgroup>
  </div>
}

// This is a plain table, since a document has all its rows in one order. Its head is printed on
// every sheet.
view StatedPallets(statement: Statement, is_valid: Bool) {
  live pallets = statement.pallets.sorted_by(it => (it.label.size, it.label[..]))

  <table class="stated">
    <thead>
      <tr>
        <th>"{statement.pallets.size.with_noun("pallet", "pallets")}"</th>
        <th>
          "Blocks and picking dates"
          if not is_valid { " " <strong class="danger">"(Not valid)"</strong> }
        </th>
      </tr>
    </thead>
    <tbody>
      for pallet in @pallets key pallet.id {
        <tr>
          <th scope="row">{pallet.label}</th>
          <td>
            for i, pick in pallet.picks key i {
              title = statement.block_titles.get(pick.block_id) else panic("each block has a title")
              <div>"{title}, picked {dates.long(pick.picked_on)}"</div>
            }
          </td>
        </tr>
      }
    </tbody>
  </table>
}
