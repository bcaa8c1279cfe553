// Finds values that were entered only to get past a required field, such as birthdays on January 1
// and phone numbers made of nines, and blanks the ones that you confirm.

pub module

import ./src/dataset

pub type Dataset = dataset.Dataset
pub type DatasetError = dataset.DatasetError
pub type Confirmation = dataset.Confirmation
pub type Change = dataset.Change
pub type Cleaned = dataset.Cleaned
pub type CleanError = dataset.CleanError
pub type Conflict = dataset.Conflict
