// Why an update or a report failed, when it wasn't the link, the disk or the server's refusal.
pub table Problem | message: Literal {
  bad_image       | "the download doesn't match its digest, so it will start again next time"
  bad_reply       | "the server's reply doesn't fit the question"
  in_use          | "another update is using that folder"
}
