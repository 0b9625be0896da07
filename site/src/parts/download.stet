import ../survey/downloads

pub fn download_csv(name: Str, rows: [List<Text>]) {
  Files.download(Files.from_bytes(name, "text/csv", downloads.as_csv(rows).bytes))
}
