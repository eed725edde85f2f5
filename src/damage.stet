// Why a file can't be read as a workbook.

pub data Damage { message: Text }

pub fn damage(message: Str) -> Damage { Damage { message } }
