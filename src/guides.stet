// Editors write guides, each of which cites the values that its advice relies on.
import error
import format { Flat }
import json { Json }
import sql { Row }
import server/db { Tx }
import server/http { Anyone, Created }
import server/row
import server/row_ids { Id }
import server/verbs { Verbs }
import ./access { Editor, Statistics }
import ./items { Statistic }
import ./quotas
import ./replies { Added }
import ./values { Value }
import ./words { Name, Slug }

pub fn add_routes(edit router: http.Router<Text>) {
  router.query("GET /guides/:id", show_guide)
  router.change("DELETE /guides/:id", remove_guide)

  // This fits the longest text, even if JSON escapes every character.
  router.with(http.Options { max_body: 1 << 20 }, group => {
    group.change("POST /guides", add_guide)
    group.change("PUT /guides/:id", replace_guide)
  })
}

pub data Heading is Json, Row { id: Int, title: Text, author: Text }

pub fn headings() -> sql.Rows<Heading> {
  """
    select guide.id, title, author.name as author
    from {access.guides()} join {access.account_names()} author on author.id = guide.author_id
    """
}

pub fn find(edit tx: Tx, id: Int) -> Heading {
  tx.find<Heading>(headings(), id) else fail error.not_found("there's no such guide")
}

pub data Citation is Row { guide_id: Int, statistic: Statistic, value: Value }

pub fn citations_of(edit tx: Tx, guide_ids: [Int]) -> List<Citation> {
  tx.all<Citation>("""
    select guide_id, named.*, value
    from {access.citations()} join {items.statistics()} named on named.id = citation.statistic_id
    where guide_id = any({guide_ids}) order by item, slug
    """)
}

data Cited { item: Slug, statistic: Slug, value: Value }
data Guide is Json { heading: Flat<Heading>, text: Text, citations: List<Cited> }

fn show_guide(_: Anyone, edit tx: Tx, id: Int) -> Guide {
  heading = find(edit tx, id)
  text = row.required(tx.one<Text>("select text from {access.guides()} where id = {id}"))
  citations = citations_of(edit tx, [id]).map(citation => {
    Cited {
      item: citation.statistic.item,
      statistic: citation.statistic.slug,
      value: citation.value,
    }
  })

  Guide { heading: Flat(heading), text, citations }
}

type GuideText = Text where it.char_count() <= 50_000, "must have at most 50,000 characters"

// A guide that cited nothing would count as confirmed on every patch.
type Citations = List<Cited> where 1 <= it.size <= quotas.citations_per_guide

data Draft is Json { title: Name, text: GuideText, citations: Citations }

fn add_guide(editor: Editor, edit tx: Tx, draft: Draft) -> Created<Added> {
  own = access.own_guides(editor)
  quotas.check_room(
    row.required(tx.one<Int>("select count(*) from {own}")),
    quotas.guides_per_account,
  )
  added = row.required(tx.execute_one<Added>("""
    insert into {own} (author_id, title, text)
    values ({access.account_id(editor.id)}, {draft.title}, {draft.text}) returning id
    """))

  cite(editor, edit tx, added.id, draft.citations)
  Created(added)
}

fn replace_guide(editor: Editor, edit tx: Tx, id: Int, draft: Draft) {
  guides = access.guides_to_edit(editor)
  tx.must_change("update {guides} set title = {draft.title}, text = {draft.text} where id = {id}")
  tx.execute("delete from {access.citations_to_edit(editor)} where guide_id = {id}")
  cite(editor, edit tx, id, draft.citations)
}

data NewCitation is Row { guide_id: Int, statistic_id: Id<Statistics>, value: Value }

fn cite(editor: Editor, edit tx: Tx, guide_id: Int, citations: [Cited]) {
  ids = items.find_each_once(
    edit tx,
    citations.map(cited => (cited.item[..], cited.statistic[..])),
    if_repeated: error.bad_request(
      "a guide can only cite each statistic once",
      code: "cited_twice",
    ),
  )

  rows = List.filled_by(ids.size, at => {
    NewCitation { guide_id, statistic_id: ids[at], value: citations[at].value }
  })

  _ = tx.insert_all(access.citations_to_edit(editor), rows)
}

fn remove_guide(editor: Editor, edit tx: Tx, id: Int) {
  tx.must_change("delete from {access.guides_to_edit(editor)} where id = {id}")
}
