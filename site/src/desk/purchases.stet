// The purchases that the rules are tried on: a sample month, or else the analyst's own file.
import ../files/batch { Batch }
import ../month/calendar { june }
import ../month/source { Months }

pub data LoadedFile { name: Text, batch: Batch }

pub var month = 1

// Her own file takes the month's place while it's here, and it's kept nowhere else.
pub var file: LoadedFile? = none

pub live cards = if @file is some(file) { file.batch.cards } else { Months.cards(@month) }
pub live calendar = if @file is some(file) { file.batch.calendar } else { june }

// How the page speaks of them, as in "the whole month", "unchecked this month" and "Up 3 a month".
pub table Words | noun: Str | during: Str    | per: Str {
  for_a_sample  | "month"   | "this month"   | "a month"
  for_a_file    | "file"    | "in this file" | "in the file"
}

pub live words: Words = if @file is none { :for_a_sample } else { :for_a_file }

pub fn show_month(number: Int) { @month = number }

pub fn show_file(take loaded: LoadedFile) { @file = loaded }

pub fn close_file() { @file = none }
