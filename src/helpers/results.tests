// What scenes read from the plan, and the suggestions that they take.
import calls { Seen }
import test_tabs { BrowserTab, css }
import server/scenarios { TestClient }
import ../plan
import ../suggestions { Offer }

pub fn unpicked(client: TestClient) -> Int { client.send(Server.plan.outlook()).unpicked() }

pub fn crop_and_unpicked(client: TestClient) -> (Int, Int) {
  outlook = client.send(Server.plan.outlook())
  (outlook.crop(), outlook.unpicked())
}

pub fn offers(client: TestClient) -> List<Offer> {
  client.send(Server.suggestions.advice()).suggestions.map(it => it.offer)
}

pub fn take_offer(grower: TestClient, offer: Offer) {
  grower.send(Server.suggestions.accept(Seen.of(offer)))
}

// ## Through the page

pub fn totals(tab: BrowserTab) -> List<Text> { tab.texts(css(".stats > div")) }

// The style of one part of a week's bar.
pub fn bar(tab: BrowserTab, week: Str, part: Str) -> Text {
  tab.attribute(css("[data-week={week}] {part}"), "style") else ""
}

// The spreadsheet's lines, with no quotes.
pub fn downloaded_plan(tab: BrowserTab) -> List<Text> {
  tab.click("Download the plan")
  text = tab.downloads()[0].text().replace("\"", "").replace("\u{feff}", "")
  text.lines().map(it => Text(it))
}
