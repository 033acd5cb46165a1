query,position,listing
night shift nurse,1,104
night shift nurse,2,101
night shift nurse,3,103
night shift nurse,4,106
remote python developer,1,203
remote python developer,2,204
remote python developer,3,201
remote python developer,4,205
part time barista,1,301
part time barista,2,304
part time barista,3,303
part time barista,4,104
cdl driver,1,401
cdl driver,2,402
cdl driver,3,403
cdl driver,4,405
entry level accountant,1,504
entry level accountant,2,503
entry level accountant,3,501
warehouse,1,406
warehouse,2,405
warehouse,3,104
warehouse,4,403
