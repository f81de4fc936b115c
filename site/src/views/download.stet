import browser

// The byte-order mark tells Excel that the file is UTF-8.
pub fn download(name: Str, text: Str) { Files.download(File(["\u{feff}{text}"], name)) }
