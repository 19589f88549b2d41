// Notices a table that has its years apart from its quarters or months.
