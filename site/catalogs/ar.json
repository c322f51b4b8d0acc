{
  "deps/extra/data_table/data_table.Say.table_search: Search": "بحث",
  "deps/extra/data_table/data_table.Say.table_filter: Filter by {column}": "تصفية حسب {column}",
  "deps/extra/data_table/data_table.Say.table_filter_in_use: Filter by {column} ({count, number})": "تصفية حسب {column} ({count, number})",
  "deps/extra/data_table/data_table.Say.table_yes: Yes": "نعم",
  "deps/extra/data_table/data_table.Say.table_no: No": "لا",
  "deps/extra/data_table/data_table.Say.table_number: {n, number}": "{n, number}",
  "deps/extra/data_table/data_table.Say.table_reset: Reset": "إعادة ضبط",
  "deps/extra/data_table/data_table.Say.table_columns: Columns": "الأعمدة",
  "deps/extra/data_table/data_table.Say.table_resize: Resize {column}": "تغيير عرض {column}",
  "deps/extra/data_table/data_table.Say.table_sort: Sort by": "الترتيب حسب",
  "deps/extra/data_table/data_table.Say.table_unsorted: Default order": "الترتيب الأصلي",
  "deps/extra/data_table/data_table.Say.table_ascending: {column}, ascending": "{column}، تصاعديًا",
  "deps/extra/data_table/data_table.Say.table_descending: {column}, descending": "{column}، تنازليًا",
  "deps/extra/data_table/data_table.Say.table_sort_rank: {column}, sort {rank, number}": "{column}، الترتيب {rank, number}",
  "deps/extra/data_table/data_table.Say.table_blank: (blank)": "(فارغ)",
  "deps/extra/data_table/data_table.Say.table_loading: Loading…": "جارٍ التحميل…",
  "deps/extra/data_table/data_table.Say.table_no_rows: Nothing here yet": "لا يوجد شيء بعد",
  "deps/extra/data_table/data_table.Say.table_no_matches: No results": "لا توجد نتائج",
  "deps/extra/data_table/data_table.Say.table_no_matches_hint: Try other words, or fewer filters.": "جرّب كلمات أخرى أو قلّل التصفية.",
  "deps/extra/data_table/data_table.Say.table_clear_filters: Clear filters": "مسح التصفية",
  "deps/extra/data_table/data_table.Say.table_select_row: Select {row}": "تحديد {row}",
  "deps/extra/data_table/data_table.Say.table_select_page: Select all rows shown": "تحديد كل الصفوف المعروضة",
  "deps/extra/data_table/data_table.Say.table_select_all: Select all {total, number}": "تحديد الكل ({total, number})",
  "deps/extra/data_table/data_table.Say.table_selected: {count, number} of {total, number} selected": "تم تحديد {count, number} من {total, number}",
  "deps/extra/data_table/data_table.Say.table_clear_selection: Clear selection": "إلغاء التحديد",
  "deps/extra/data_table/data_table.Say.table_showing: {first, number}–{last, number} of {total, number}": "من {first, number} إلى {last, number} من أصل {total, number}",
  "deps/extra/data_table/data_table.Say.table_page_size: Rows per page": "الصفوف في الصفحة",
  "deps/extra/data_table/pagination.Say.pagination_pages: Pages": "الصفحات",
  "deps/extra/data_table/pagination.Say.pagination_page: Page {page, number}": "صفحة {page, number}",
  "deps/extra/data_table/pagination.Say.pagination_number: {page, number}": "{page, number}",
  "deps/extra/data_table/pagination.Say.pagination_previous: Previous page": "الصفحة السابقة",
  "deps/extra/data_table/pagination.Say.pagination_next: Next page": "الصفحة التالية",
  "site/src/book_screen.Say.handover: Handover {number}": "التسليم {number}",
  "site/src/checklist.Say.marked: {count} of {total} marked": "تم فحص {count} من {total}",
  "site/src/checklist.Say.note_on: Note on {item}": "ملاحظة على {item}",
  "site/src/duty_panel.Say.on_duty: {name} is on duty": "الوردية الآن مع {name}",
  "site/src/duty_panel.Say.shift_began: Shift {shift} began {time}": "بدأت الوردية {shift} في {time}",
  "site/src/duty_panel.Say.hand_over: Hand over to {name}": "سلّم إلى {name}",
  "site/src/duty_panel.Say.take_over: Take over from {name}": "استلم من {name}",
  "site/src/duty_panel.Say.under_way: Handover {number} is under way": "التسليم {number} جارٍ الآن",
  "site/src/fault_parts.Say.shifts: {count, plural, one {# shift} other {# shifts}}": "{count, plural, zero {# وردية} one {وردية واحدة} two {ورديتان} few {# ورديات} many {# وردية} other {# وردية}}",
  "site/src/handover_screen.Say.title: Handover {number}": "التسليم {number}",
  "site/src/handover_screen.Say.handed_over: {outgoing} handed over to {incoming} on {time}": "تم التسليم من {outgoing} إلى {incoming} في {time}",
  "site/src/handover_screen.Say.ended: It ended shift {number}, which began {time}": "انتهت به الوردية {number} التي بدأت في {time}",
  "site/src/handover_screen.Say.saved: {keeper} saved their list on {time}": "حُفظ كشف {keeper} في {time}",
  "site/src/handover_screen.Say.shared: The hut changed hands without a check, so this shift was shared by {keepers}.": "انتقلت العهدة دون فحص، فهذه الوردية مشتركة بين {keepers}.",
  "site/src/hut_screen.Say.verdict_at: Handover {number}: {verdict}": "التسليم {number}: {verdict}",
  "site/src/fault_table.Say.waiting_since: Waiting since {time}": "في الانتظار منذ {time}",
  "site/src/notice_buttons.Say.cancel: Cancel the notice: {item}, {time}": "إلغاء الإخطار: {item}، {time}",
  "site/src/people_screen.Say.change: Change {email}": "تعديل {email}",
  "site/src/roster_card.Say.change: Change {name}": "تعديل {name}",
  "site/src/people_screen.Say.make: Make {role}": "تغيير الصفة إلى {role}",
  "site/src/repair_button.Say.record: Record a repair: {item}": "تسجيل إصلاح: {item}",
  "site/src/repair_button.Say.take_back: Take back the repair: {item}": "التراجع عن الإصلاح: {item}",
  "site/src/roster_card.Say.ask_duty: Put {name} on duty without a handover?": "هل تُسند الوردية إلى {name} دون تسليم؟",
  "site/src/setup_screen.Say.withdraw: Withdraw {item}": "سحب {item}",
  "site/src/verdicts.Say.began: Began in shift {shift}, kept by {keeper}": "بدأ في الوردية {shift}، في عهدة {keeper}",
  "site/src/verdicts.Say.began_shared: Began in shift {shift}, shared by {keepers}": "بدأ في الوردية {shift}، المشتركة بين {keepers}",
  "site/src/verdicts.Say.first_disputed: Disputed at handover {number}, so no shift is blamed": "اختُلف عليه في التسليم {number}، فلا تتحمله أي وردية",
  "site/src/verdicts.Say.already_there: Found at its first check, handover {number}, so no shift is blamed": "وُجد عند أول فحص له، في التسليم {number}، فلا تتحمله أي وردية",
  "site/src/verdicts.Say.missing_since: Reported missing since handover {number}": "مُبلَّغ عن فقده منذ التسليم {number}",
  "site/src/verdicts.Say.earlier_began: The earlier fault began in shift {shift}, kept by {keeper}": "بدأ العطل السابق في الوردية {shift}، في عهدة {keeper}",
  "site/src/verdicts.Say.earlier_shared: The earlier fault began in shift {shift}, shared by {keepers}": "بدأ العطل السابق في الوردية {shift}، المشتركة بين {keepers}",
  "site/src/verdicts.Say.earlier_disputed: The earlier fault was disputed at handover {number}, so no shift is blamed": "اختُلف على العطل السابق في التسليم {number}، فلا تتحمله أي وردية",
  "site/src/verdicts.Say.earlier_there: The earlier fault was found at its first check, handover {number}, so no shift is blamed": "وُجد العطل السابق عند أول فحص للصنف، في التسليم {number}، فلا تتحمله أي وردية",
  "site/src/verdicts.Say.first_noticed: First noticed on {time} by {keeper}": "لوحظ أول مرة في {time}، بإخطار من {keeper}",
  "document: The Keeper's Handover": "دفتر عهدة المزلقان",
  "text: This isn't valid.": "هذه القيمة غير صحيحة.",
  "text: Enter a whole number.": "أدخل عددًا صحيحًا.",
  "text: Choose one of the options.": "اختر أحد الخيارات.",
  "text: Part of this form may not have loaded. Continue anyway?": "ربما لم يُحمَّل جزء من هذا النموذج. هل تريد المتابعة؟",
  "text: This form hasn't finished loading. Please try again.": "لم يكتمل تحميل النموذج. حاول مرة أخرى.",
  "text: Keep mine": "احتفظ بتعديلي",
  "text: Use theirs": "استخدم التعديل الآخر",
  "text: This changed while you were editing.": "تغيّر هذا أثناء تعديلك.",
  "text: This page changed before you could answer “{text}”": "تغيّرت الصفحة قبل أن تجيب عن «{text}»",
  "text: Signing out. Please keep this page open while your changes are sent.": "جارٍ تسجيل الخروج. اترك الصفحة مفتوحة حتى تُرسل تعديلاتك.",
  "text: You're signed out on this device. Waiting for the server.": "تم تسجيل خروجك من هذا الجهاز. في انتظار الخادم.",
  "text: There's nothing at this address.": "لا يوجد شيء في هذا العنوان.",
  "text: That wasn't saved, because the server can't be reached. Please try again.": "لم يتم الحفظ لتعذّر الاتصال بالخادم. حاول مرة أخرى.",
  "text: Something wasn't saved, because you were being signed in or out. Please try again.": "لم يُحفظ أحد التعديلات أثناء تسجيل دخولك أو خروجك. حاول مرة أخرى.",
  "text: {reason} An earlier try may have been saved, so please check.": "{reason} ربما حُفظت محاولة سابقة، فتحقق من ذلك.",
  "text: Part of it may have been done, so please check.": "ربما تم جزء من ذلك، فتحقق منه.",
  "text: That wasn't saved, because this has changed since you opened it. Please check it and try again.": "لم يتم الحفظ لأن هذا تغيّر منذ فتحته. راجعه وحاول مرة أخرى.",
  "text: A change wasn't kept, because its item has been closed, replaced or removed.": "لم يُحفظ تعديل لأن ما يخصه أُغلق أو استُبدل أو حُذف.",
  "text: Waiting for the server. Please keep this page open.": "في انتظار الخادم. اترك الصفحة مفتوحة.",
  "text: This page couldn't be brought up to date. It will keep trying.": "تعذّر تحديث الصفحة. ستستمر المحاولة.",
  "text: It will keep trying.": "ستستمر المحاولة.",
  "text: That was saved, but this page couldn't be brought up to date. {reason}": "تم الحفظ، لكن تعذّر تحديث الصفحة. {reason}",
  "text: A change made by the previous account may or may not have been saved.": "لا يُعرف هل حُفظ تعديل أجراه الحساب السابق.",
  "text: Your last change may not have been saved before you left. Please check.": "ربما لم يُحفظ آخر تعديل لك قبل مغادرتك. تحقق من ذلك.",
  "text: Your last change wasn't saved before you left.": "لم يُحفظ آخر تعديل لك قبل مغادرتك.",
  "text: There have been too many tries. Please wait a while, and try again.": "المحاولات كثيرة. انتظر قليلًا ثم حاول مرة أخرى.",
  "text: Your earlier try was saved, so this one wasn't sent. Please check.": "حُفظت محاولتك السابقة، فلم تُرسل هذه. تحقق من ذلك.",
  "text: Your earlier try may have been saved, so this one wasn't sent. Please check, and try again if you still need to.": "ربما حُفظت محاولتك السابقة، فلم تُرسل هذه. تحقق، ثم حاول مرة أخرى إن لزم.",
  "text: That didn't get through, and wasn't saved. Please try again.": "لم يصل الطلب ولم يُحفظ. حاول مرة أخرى.",
  "text: This page is out of date. Please reload it.": "هذه الصفحة قديمة. أعد تحميلها.",
  "text: That was saved, but this page is out of date. Please reload it.": "تم الحفظ، لكن الصفحة قديمة. أعد تحميلها.",
  "text: That was saved, but the server's reply was lost. Please reload the page.": "تم الحفظ، لكن رد الخادم لم يصل. أعد تحميل الصفحة.",
  "text: The server isn't answering, so your change may not have been saved. This page will keep checking.": "الخادم لا يرد، وربما لم يُحفظ تعديلك. ستواصل الصفحة التحقق.",
  "text: The change that this page was checking on was saved after all.": "تبيّن أن التعديل قد حُفظ.",
  "text: That was the same as your earlier try, so it's been saved only once.": "هذه مثل محاولتك السابقة، فحُفظت مرة واحدة فقط.",
  "text: The server refused to sign you out, so you may still be signed in.": "رفض الخادم تسجيل خروجك، وقد يكون حسابك ما زال مفتوحًا.",
  "text: The server didn't answer. Please try again.": "لم يرد الخادم. حاول مرة أخرى.",
  "text: You're signed in now. Please try again.": "تم تسجيل دخولك. حاول مرة أخرى.",
  "text: Done": "تم",
  "text: Dismiss": "إغلاق",
  "text: This page has changed, and your text may not have been saved. You had typed: “{text}”": "تغيّرت الصفحة وربما لم يُحفظ نصك. كنت قد كتبت: «{text}»",
  "text: This page changed as it loaded, so nothing was done. Please try again.": "تغيّرت الصفحة أثناء تحميلها، فلم يُنفَّذ شيء. حاول مرة أخرى.",
  "text: Some of what you typed was missed while the form was busy. Please check the form before you send it.": "ضاع بعض ما كتبته أثناء انشغال النموذج. راجعه قبل الإرسال.",
  "text: The form was busy, so it didn't take what you typed: “{text}”": "كان النموذج مشغولًا فلم يقبل ما كتبته: «{text}»",
  "text: The form was busy, so your last press didn't count.": "كان النموذج مشغولًا فلم تُحسب ضغطتك الأخيرة.",
  "text: That could be two numbers. Write {whole} or {decimal}.": "قد يُقرأ هذا العدد بطريقتين. اكتب {whole} أو {decimal}.",
  "text: This is required.": "هذا الحقل مطلوب.",
  "text: A row": "صف",
  "text: {row} was removed while you were editing, and you've changed it.": "حُذف {row} أثناء تعديلك له.",
  "text: {row} changed while you were editing, and you've removed it.": "تغيّر {row} أثناء تعديلك، وقد حذفته.",
  "text: These were put in another order while you were editing.": "تغيّر الترتيب أثناء تعديلك.",
  "text: This changed to “{text}” while you were editing.": "تغيّر هذا إلى «{text}» أثناء تعديلك.",
  "text: Some changes haven't been saved. Sign out anyway?": "بعض التعديلات لم تُحفظ. هل تريد الخروج رغم ذلك؟",
  "text: That changed just as you pressed it, so nothing was done. Please check it and press again.": "تغيّر هذا لحظة ضغطك، فلم يُنفَّذ شيء. راجعه واضغط مرة أخرى.",
  "text: Please sign in.": "سجّل الدخول من فضلك.",
  "text: The server refused that.": "رفض الخادم ذلك.",
  "text: Something went wrong.": "حدث خطأ.",
  "text: The server can't be reached. Please try again.": "تعذّر الاتصال بالخادم. حاول مرة أخرى.",
  "text: This may or may not have been saved. Please check.": "لا يُعرف هل تم الحفظ. تحقق من ذلك.",
  "text: This page did not load fully.": "لم يكتمل تحميل الصفحة.",
  "text: Reload": "إعادة التحميل",
  "text: (what you haven't saved will be lost)": "(سيضيع ما لم تحفظه)",
  "text: What you had typed here has been put back.": "تمت استعادة ما كتبته هنا.",
  "text: Keep this to 100 characters.": "لا تتجاوز 100 حرف.",
  "text: Enter a name of up to 60 characters.": "أدخل اسمًا لا يتجاوز 60 حرفًا.",
  "text: Keep the label to 40 characters.": "لا تتجاوز 40 حرفًا في الوصف.",
  "text: Keep the note to 200 characters.": "لا تتجاوز 200 حرف في الملاحظة.",
  "text: Enter a name of up to 100 characters.": "أدخل اسمًا لا يتجاوز 100 حرف.",
  "text: A name can't contain @.": "لا يجوز أن يحتوي الاسم على الرمز @.",
  "text: A name needs a letter or digit that can be seen.": "يجب أن يحتوي الاسم على حرف أو رقم ظاهر.",
  "text: Your account": "حسابك",
  "text: Change name": "تغيير الاسم",
  "text: The name has been changed.": "تم تغيير الاسم.",
  "text: What's already in the book keeps the name it was written with.": "ما سبق تسجيله في الدفتر يبقى بالاسم الذي سُجِّل به.",
  "text: Current password": "كلمة المرور الحالية",
  "text: New password": "كلمة المرور الجديدة",
  "text: Change password": "تغيير كلمة المرور",
  "text: Your password has been changed.": "تم تغيير كلمة المرور.",
  "text: Go to your crossings": "اذهب إلى مزلقاناتك",
  "text: Book": "الدفتر",
  "text: The first handover will be written here.": "سيُقيَّد أول تسليم هنا.",
  "text: Handover": "التسليم",
  "text: Outgoing": "المُسلِّم",
  "text: Incoming": "المستلم",
  "text: Then repaired or replaced": "أُصلح أو استُبدل بعده",
  "text: Repaired": "تم الإصلاح",
  "text: Replaced": "تم الاستبدال",
  "text: What did you find? (optional)": "ماذا وجدت؟ (اختياري)",
  "text: Look at each item yourself. Nobody sees your list until both are saved, and then neither can be changed.": "افحص كل صنف بنفسك. لا يرى أحد كشفك حتى يُحفظ الكشفان، وبعدها لا يمكن تعديل أي منهما.",
  "text: Cancel": "إلغاء",
  "text: Save my list": "احفظ كشفي",
  "text: Your list is sealed": "كشفك محفوظ ومغلق",
  "text: Both lists will appear here as soon as the other keeper saves. Until then you can correct yours.": "سيظهر الكشفان هنا بمجرد أن يحفظ الخفير الآخر كشفه. يمكنك تصحيح كشفك حتى ذلك الحين.",
  "text: Correct my list": "تصحيح كشفي",
  "text: These were good or repaired, and went wrong during the shift that ended here.": "كانت سليمة أو أُصلحت، ثم تعطلت أو فُقدت في الوردية التي انتهت بهذا التسليم.",
  "text: The two lists differ. These go to the inspector, and this shift isn't blamed.": "الكشفان مختلفان. تُعرض على المفتش ولا تتحملها هذه الوردية.",
  "text: These weren't known to be good when this shift began, so it isn't blamed.": "لم تثبت سلامتها عند بدء هذه الوردية، فلا تُحسب عليها.",
  "text: Both keepers found these in order.": "وجدها الخفيران سليمة.",
  "text: Good": "سليم",
  "text: Faulty": "معطّل",
  "text: Missing": "مفقود",
  "text: Hut": "الكشك",
  "text: Faults": "الأعطال",
  "text: Set-up": "الإعداد",
  "text: Nobody is on duty yet": "لم يتولَّ أحد الوردية بعد",
  "text: The inspector puts the first keeper on duty, under Set-up.": "يُسند المفتش أول وردية من صفحة الإعداد.",
  "text: Nobody can take over from you. Ask the inspector.": "لا يوجد من يمكنه الاستلام منك. راجع المفتش.",
  "text: List sealed": "الكشف مغلق",
  "text: Still checking": "الفحص جارٍ",
  "text: Call off this handover?": "هل تريد إلغاء هذا التسليم؟",
  "text: Any list that has been saved is thrown away unread, and the same keeper stays on duty.": "يُحذف أي كشف محفوظ دون أن يُقرأ، وتبقى الوردية مع الخفير نفسه.",
  "text: Call it off": "نعم، ألغِه",
  "text: Carry on": "متابعة التسليم",
  "text: You're on duty": "الوردية معك الآن",
  "text: See my list": "عرض كشفي",
  "text: Check the hut": "افحص الكشك",
  "text: Call off": "إلغاء التسليم",
  "text: Open": "قائم",
  "text: Found good": "وُجد سليمًا",
  "text: Withdrawn": "مسحوب",
  "text: Item": "الصنف",
  "text: Last report": "آخر بلاغ",
  "text: Lasted": "المدة",
  "text: This shift": "هذه الوردية",
  "text: First reported": "أول بلاغ",
  "text: Record a repair": "تسجيل إصلاح",
  "text: Outcome": "الموقف",
  "text: No fault has been reported here.": "لم يُبلَّغ عن أي عطل هنا.",
  "text: This handover isn't in the book. It was called off, or hasn't been finished yet.": "هذا التسليم غير مقيَّد في الدفتر. أُلغي أو لم يكتمل بعد.",
  "text: Add a crossing": "إضافة مزلقان",
  "text: Name": "الاسم",
  "text: Line and kilometre": "الخط والكيلو",
  "text: Open its book": "افتح دفتره",
  "text: Crossings": "المزلقانات",
  "text: Waiting for repair": "في انتظار الإصلاح",
  "text: No fault is open.": "لا توجد أعطال قائمة.",
  "text: Crossing": "المزلقان",
  "text: Open faults": "أعطال قائمة",
  "text: In dispute": "محل خلاف",
  "text: Longest wait": "أطول انتظار",
  "text: No crossing has a book yet.": "لم يُفتح دفتر لأي مزلقان بعد.",
  "text: Add a crossing, post its keepers, and put one of them on duty.": "أضف مزلقانًا، وعيّن خفراءه، وأسند الوردية إلى أحدهم.",
  "text: You aren't posted to a crossing yet.": "لم تُعيَّن في مزلقان بعد.",
  "text: Ask your inspector to post you. Your crossing will then appear here.": "اطلب من المفتش تعيينك، وسيظهر مزلقانك هنا.",
  "text: Latest handovers": "آخر التسليمات",
  "text: Not checked yet": "لم يُفحص بعد",
  "text: Red lamp": "الفانوس الأحمر",
  "text: Green lamp": "الفانوس الأخضر",
  "text: Red flag": "الراية الحمراء",
  "text: Green flag": "الراية الخضراء",
  "text: Whistle": "الصفارة",
  "text: Telephone": "التليفون",
  "text: Something else": "صنف آخر",
  "text: The Keeper's Handover": "دفتر عهدة المزلقان",
  "text: Two keepers check the hut at every change of shift, so each fault is dated and nobody is blamed for one that they inherited.": "يفحص خفيران الكشك عند كل تغيير للوردية، فيُعرف تاريخ كل عطل ولا يُحاسَب أحد على عطل سبق ورديته.",
  "text: Sign in again": "سجّل الدخول مرة أخرى",
  "text: Enable": "تفعيل",
  "text: Disable": "إيقاف",
  "text: Withdraw the invitation": "سحب الدعوة",
  "text: People": "العاملون",
  "text: The invitation is on its way.": "الدعوة في الطريق.",
  "text: Invite someone": "دعوة شخص",
  "text: Their name": "الاسم",
  "text: Their email": "البريد الإلكتروني",
  "text: Their role": "الصفة",
  "text: An admin can demote or disable any other admin, including you.": "يستطيع المدير خفض صفة أي مدير آخر أو إيقافه، بما في ذلك أنت.",
  "text: Invite": "أرسل الدعوة",
  "text: invited": "مدعو",
  "text: disabled": "موقوف",
  "text: keeper": "خفير",
  "text: inspector": "مفتش",
  "text: admin": "مدير",
  "text: The repair is in the book.": "قُيِّد الإصلاح في الدفتر.",
  "text: What was done?": "ماذا تم؟",
  "text: It was repaired": "تم إصلاح الصنف",
  "text: It was replaced": "تم استبدال الصنف",
  "text: Note (optional)": "ملاحظة (اختياري)",
  "text: Record this only if the item works now. If the next handover finds a fault in it, that will be new, and dated to the present shift.": "لا تسجّل هذا إلا إذا كان الصنف سليمًا الآن. إن ظهر فيه عطل في التسليم التالي فسيُعدّ جديدًا ويُنسب إلى الوردية الحالية.",
  "text: Record it": "سجّل",
  "text: The book will be as if this repair had never been recorded.": "سيعود الدفتر كأن هذا الإصلاح لم يُسجَّل.",
  "text: Take it back": "تراجع عنه",
  "text: Take back": "تراجع",
  "text: Handover under way": "التسليم جارٍ",
  "text: Another inspector has to record its repair.": "يجب أن يسجّل إصلاحه مفتش آخر.",
  "text: Only another inspector can take this back.": "لا يتراجع عن هذا إلا مفتش آخر.",
  "text: Only another inspector can call this off.": "لا يلغي هذا التسليم إلا مفتش آخر.",
  "text: You're part of this shift, so another inspector has to make any change here.": "أنت طرف في هذه الوردية، فيجب أن يُجري أي تعديل هنا مفتش آخر.",
  "text: Forgot your password?": "نسيت كلمة المرور؟",
  "text: Email": "البريد الإلكتروني",
  "text: Send a link": "أرسل رابطًا",
  "text: If that address has an account, a link is on its way. We send at most one every ten minutes. If your invitation has expired, ask to be invited again.": "إن كان لهذا العنوان حساب فالرابط في الطريق. نرسل رابطًا واحدًا على الأكثر كل عشر دقائق. إن انتهت صلاحية دعوتك فاطلب دعوة جديدة.",
  "text: Back": "رجوع",
  "text: Choose a password": "اختر كلمة مرور",
  "text: Your password has been set.": "تم تعيين كلمة المرور.",
  "text: Sign in with it": "سجّل الدخول بها",
  "text: Password": "كلمة المرور",
  "text: Set password": "تعيين كلمة المرور",
  "text: Get a new link": "اطلب رابطًا جديدًا",
  "text: Put on duty": "إسناد الوردية",
  "text: On duty": "في الوردية",
  "text: Put on duty without a handover": "إسناد الوردية دون تسليم",
  "text: Take off this crossing": "إنهاء التعيين في هذا المزلقان",
  "text: Keepers": "الخفراء",
  "text: Post at least two keepers, so that they can hand over.": "عيّن خفيرين على الأقل ليتم التسليم بينهما.",
  "text: Put one keeper on duty to begin the first shift.": "أسند الوردية الأولى إلى أحد الخفراء.",
  "text: Post a keeper": "تعيين خفير",
  "text: Nobody else matches. Invite them under People.": "لا يوجد شخص آخر مطابق. ادعُه من صفحة العاملين.",
  "text: Name or email": "الاسم أو البريد الإلكتروني",
  "text: Do this only if the keeper on duty can't hand over. Nothing is checked, so the book will show that they shared the shift.": "لا تفعل هذا إلا إذا تعذّر التسليم على خفير الوردية. لن يُفحص شيء، وسيُظهر الدفتر أن الوردية مشتركة بينهما.",
  "text: Kind": "النوع",
  "text: Label": "الوصف",
  "text: north gate": "البوابة البحرية",
  "text: Add the item": "أضف الصنف",
  "text: Keepers will stop checking it, and any fault that it has will end. Its past stays in the book.": "سيتوقف الخفراء عن فحصه وينتهي أي عطل فيه. يبقى سجله في الدفتر.",
  "text: Withdraw it": "اسحبه",
  "text: Saved.": "تم الحفظ.",
  "text: Name and place": "الاسم والموقع",
  "text: Save": "حفظ",
  "text: Equipment": "العهدة",
  "text: Withdraw": "سحب",
  "text: Sign out": "تسجيل الخروج",
  "text: Welcome": "أهلًا بك",
  "text: Sign in": "تسجيل الدخول",
  "text: Create an account": "إنشاء حساب",
  "text: Your session has ended.": "انتهت جلستك.",
  "text: Continue as a visitor": "المتابعة كزائر",
  "text: Your account may have been created. If you can't sign in, try again.": "ربما أُنشئ حسابك. إن تعذّر الدخول فحاول مرة أخرى.",
  "text: We've emailed you a code.": "أرسلنا رمزًا إلى بريدك.",
  "text: Code": "الرمز",
  "text: Join": "انضمام",
  "text: Agreed good": "سليم بالاتفاق",
  "text: New": "جديد",
  "text: Inherited": "موروث",
  "text: Disputed": "محل خلاف",
  "text: Notice": "إخطار",
  "text: Notices": "الإخطارات",
  "text: This shift's notices": "إخطارات هذه الوردية",
  "text: Shift": "الوردية",
  "text: Raised": "مقدّمه ووقته",
  "text: How it ended": "كيف انتهى",
  "text: Cancelled": "أُلغي",
  "text: Still open at the handover": "ظل قائمًا حتى التسليم",
  "text: No handover has reported a fault here.": "لم يُبلَّغ عن أي عطل في تسليمات هذا المزلقان.",
  "text: Report a fault": "أبلغ عن عطل",
  "text: Which item?": "أي صنف؟",
  "text: What's wrong?": "ما المشكلة؟",
  "text: Raise the notice": "سجّل الإخطار",
  "text: The notice is in the book.": "قُيِّد الإخطار في الدفتر.",
  "text: It stays in the book as cancelled, and doesn't count as a repair.": "يبقى في الدفتر إخطارًا ملغًى، ولا يُعدّ ذلك إصلاحًا.",
  "text: Cancel it": "نعم، ألغِه",
  "text: Keep it": "أبقِه",
  "text: No matches": "لا توجد نتائج مطابقة",
  "text: Suggestions": "اقتراحات",
  "text: OK": "موافق",
  "text: Notifications": "الإشعارات",
  "text: This browser is too old for this page, so parts of it may not work.": "هذا المتصفح قديم، وقد لا تعمل بعض أجزاء الصفحة.",
  "text: A handover is under way. Wait for it to finish, or call it off.": "هناك تسليم جارٍ. انتظر حتى يكتمل أو ألغِه.",
  "text: A handover takes two different keepers.": "يتم التسليم بين خفيرين مختلفين.",
  "text: A password has to be 1 to 4,096 bytes.": "يجب أن تكون كلمة المرور من 1 إلى 4096 بايت.",
  "text: A repair has already been recorded for that fault.": "سبق تسجيل إصلاح لهذا العطل.",
  "text: A service that this site needs isn't available. Please try again.": "إحدى الخدمات التي يحتاجها الموقع غير متاحة. حاول مرة أخرى.",
  "text: Another crossing has that name.": "يوجد مزلقان آخر بهذا الاسم.",
  "text: Another handover is already under way.": "هناك تسليم آخر جارٍ بالفعل.",
  "text: Mark every item before you save.": "حدّد حالة كل صنف قبل الحفظ.",
  "text: Only the two keepers of a handover can do that.": "هذا متاح لطرفَي التسليم فقط.",
  "text: Say what the item is.": "اكتب اسم الصنف.",
  "text: Sign in again first.": "سجّل الدخول مرة أخرى أولًا.",
  "text: That account has been disabled.": "هذا الحساب موقوف.",
  "text: That account needs a code to sign in, and this page can't take one.": "يحتاج هذا الحساب إلى رمز للدخول، ولا تدعم هذه الصفحة ذلك.",
  "text: That code is wrong or has expired.": "الرمز غير صحيح أو انتهت صلاحيته.",
  "text: That didn't go through, because this has changed since you saw it. Please check it and try again.": "لم يُنفَّذ الطلب لأن هذا تغيّر منذ رأيته. راجعه وحاول مرة أخرى.",
  "text: That email address already has an account. If it's yours, sign in.": "لهذا البريد حساب بالفعل. إن كان بريدك فسجّل الدخول.",
  "text: That handover has been finished or called off, so it can't be changed.": "اكتمل هذا التسليم أو أُلغي، فلا يمكن تعديله.",
  "text: That isn't a valid email address.": "البريد الإلكتروني غير صحيح.",
  "text: That isn't a valid name or email address.": "الاسم أو البريد الإلكتروني غير صحيح.",
  "text: That isn't one of your crossings.": "هذا ليس من مزلقاناتك.",
  "text: That isn't your current password.": "هذه ليست كلمة مرورك الحالية.",
  "text: That isn't your password.": "هذه ليست كلمة مرورك.",
  "text: That item has been withdrawn.": "سُحب هذا الصنف.",
  "text: That keeper is on duty. Someone has to take over first.": "الوردية مع هذا الخفير. يجب أن يستلمها غيره أولًا.",
  "text: That keeper is taking over. Call off the handover first.": "هذا الخفير يستلم الوردية الآن. ألغِ التسليم أولًا.",
  "text: That keeper isn't posted to this crossing.": "هذا الخفير غير معيَّن في هذا المزلقان.",
  "text: That list doesn't match the hut's equipment.": "هذا الكشف لا يطابق عهدة الكشك.",
  "text: That name or email address already has an account.": "لهذا الاسم أو البريد حساب بالفعل.",
  "text: That name or email address already has an account. If it's yours, sign in.": "لهذا الاسم أو البريد حساب بالفعل. إن كان حسابك فسجّل الدخول.",
  "text: That password is too common.": "كلمة المرور هذه شائعة جدًا.",
  "text: That person has no keeper's account that they can sign in to.": "ليس لهذا الشخص حساب خفير يمكنه الدخول إليه.",
  "text: That repair has already been taken back.": "سبق التراجع عن هذا الإصلاح.",
  "text: The book has no such fault.": "لا يوجد هذا العطل في الدفتر.",
  "text: The hut has no such item.": "لا يوجد هذا الصنف في الكشك.",
  "text: The hut has one already. Give this one its own label.": "في الكشك صنف مثله. اكتب وصفًا يميّزه.",
  "text: The hut needs at least one item to check.": "يجب أن يبقى في الكشك صنف واحد على الأقل.",
  "text: The incoming keeper can't take over now, so this has to be called off.": "لم يعد بإمكان المستلم تولّي الوردية، فيجب إلغاء هذا التسليم.",
  "text: The inspector hasn't put anyone on duty yet.": "لم يُسند المفتش الوردية إلى أحد بعد.",
  "text: The keepers have reported that item again since. Look at their latest handover first.": "أبلغ الخفراء عن هذا الصنف مرة أخرى. راجع آخر تسليم أولًا.",
  "text: The other keeper has saved a list, so only an inspector can call this off.": "حفظ الخفير الآخر كشفه، فلا يلغي التسليم إلا المفتش.",
  "text: The password can't be the name that you sign in with.": "لا يجوز أن تكون كلمة المرور هي اسم الدخول.",
  "text: The password is too long. It can be at most {count} bytes.": "كلمة المرور طويلة. الحد الأقصى {count} بايت.",
  "text: The password is too long. It can have at most {count} characters.": "كلمة المرور طويلة. أقصى عدد للحروف {count}.",
  "text: The password is too short. It needs at least {count} characters.": "كلمة المرور قصيرة. أقل عدد للحروف {count}.",
  "text: There have been too many attempts. Try again later.": "المحاولات كثيرة. انتظر قليلًا ثم حاول مرة أخرى.",
  "text: This link has been used or has expired.": "استُخدم هذا الرابط أو انتهت صلاحيته.",
  "text: This site can't send email yet.": "لا يستطيع الموقع إرسال البريد بعد.",
  "text: This site has no room to save that. Please try again later.": "لا توجد مساحة للحفظ. حاول لاحقًا.",
  "text: Those details don't match an account.": "هذه البيانات لا تطابق أي حساب.",
  "text: You aren't allowed to do that.": "غير مسموح لك بذلك.",
  "text: You don't have enough storage left for that.": "ليست لديك مساحة كافية لذلك.",
  "text: You need an invitation to join.": "تحتاج إلى دعوة للانضمام.",
  "text: You sign in with your organization's account, so you can't add another way to sign in.": "أنت تدخل بحساب جهة عملك، فلا يمكنك إضافة طريقة دخول أخرى.",
  "text: You've already been invited. To choose a password, open the link in your invitation. If that's lost or has expired, ask to be invited again.": "سبق أن دُعيت. افتح الرابط في دعوتك لتختار كلمة مرور. إن ضاع أو انتهت صلاحيته فاطلب دعوة جديدة.",
  "text: Your account has been created. Please sign in.": "أُنشئ حسابك. سجّل الدخول.",
  "text: The hut has changed hands since you saw this.": "انتقلت الوردية إلى خفير آخر منذ رأيت هذه الصفحة.",
  "text: Only the keeper on duty can do that.": "هذا متاح لخفير الوردية فقط.",
  "text: Say whether it's faulty or missing.": "حدّد هل الصنف معطّل أم مفقود.",
  "text: There's no such account.": "لا يوجد هذا الحساب.",
  "text: There's no such notice.": "لا يوجد هذا الإخطار.",
  "text: That notice is no longer open.": "لم يعد هذا الإخطار قائمًا.",
  "text: Only the item's latest repair in that shift can be taken back.": "لا يمكن التراجع إلا عن آخر إصلاح للصنف في تلك الوردية.",
  "text: That repair closed a notice in a shift that has ended, so it's fixed.": "أغلق هذا الإصلاح إخطارًا في وردية انتهت، فلا يمكن التراجع عنه.",
  "text: You're part of this shift, so another inspector has to do that.": "أنت طرف في هذه الوردية، فيجب أن يقوم بذلك مفتش آخر.",
  "text: They're in a handover of your own shift, so another inspector has to do that.": "هذا الشخص طرف في تسليم ورديتك، فيجب أن يقوم بذلك مفتش آخر.",
  "text: You don't have permission to do that.": "ليست لديك صلاحية لذلك."
}
