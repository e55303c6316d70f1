// All that a crawl learns from one answer. It needs a document's bytes only to save them.
import ./address { Link }
import ./library { Reading }
import ./lookout { Sight }
import ./visitor { Answer, Document }

pub data Finding {
  answer: Answer,
  size: Size,  // Of a document's body.
  sight: Sight,
  reading: Reading,
  links: List<Link>,
}

pub fn Finding.without_body(self) -> Finding {
  :document(document) = @answer else return self
  answer = Answer.document(Document { media_type: document.media_type, body: [] })
  Finding { answer, size: @size, sight: @sight, reading: @reading, links: @links }
}
