" Shows the wrapper's messages in a popup, which outlasts any redraw, and takes no key that was meant
" for the draft. Like typing.vim, it's run by execute().
"
" The wrapper adds each message to the inbox, which is open as descriptor 9 so that it outlasts the
" hidden folder. Whatever is printed on the terminal behind vim's back is then painted over.
call extend(g:handover, {'inbox_size': 1, 'received': 1, 'printed': [], 'messages': [], 'popup': 0, 'shown': 0, 'layout': []})

" A message stays for that many tenths of a second on the screen, whatever was typed ahead, and then
" until the cursor has moved.
function HandoverTell(text, tenths)
  call add(g:handover.messages, {'text': a:text, 'tenths': a:tenths, 'cursor': getcurpos()})
endfunction

" Shows as many of the newest messages as fit on the far side of the screen from the cursor.
function HandoverPlace()
  if !has('popupwin') || (empty(g:handover.messages) && !g:handover.popup)
    let g:handover.shown = len(g:handover.messages)
    return
  endif
  let texts = map(copy(g:handover.messages), 'v:val.text')
  let above = win_screenpos(0)[0] + winline() - 2
  let below = &lines - &cmdheight - above - 1
  let layout = [texts, above, below, &columns]
  if layout ==# g:handover.layout
    return
  endif

  call popup_close(g:handover.popup)
  call extend(g:handover, {'layout': layout, 'popup': 0, 'shown': len(texts)})
  if empty(texts)
    return
  endif
  let place = above > below ? {'pos': 'topleft', 'line': 1} : {'pos': 'botleft', 'line': &lines - &cmdheight}
  let g:handover.popup = popup_create(texts, extend(place, {'col': 1, 'minwidth': &columns, 'tabpage': -1}))
  call setwinvar(g:handover.popup, '&linebreak', 1)
  call popup_move(g:handover.popup, {'maxheight': max([above, below])})
  while popup_getpos(g:handover.popup).scrollbar && g:handover.shown > 1
    let g:handover.shown -= 1
    call popup_settext(g:handover.popup, texts[-g:handover.shown :])
  endwhile
endfunction

" Returns whether anything has been printed on the terminal since it was last called.
function HandoverReceive()
  let printed = filereadable($HANDOVER_VIM_PRINTED) ? readfile($HANDOVER_VIM_PRINTED) : []
  let is_news = printed !=# g:handover.printed
  let g:handover.printed = printed
  if getfsize('/dev/fd/9') > g:handover.inbox_size
    let g:handover.inbox_size = getfsize('/dev/fd/9')
    for text in readfile('/dev/fd/9', 'b')[g:handover.received : -2]
      let g:handover.received += 1
      call HandoverTell(text, 100)
      let is_news = 1
    endfor
  endif
  return is_news
endfunction

function HandoverWatch(...)
  " A prompt mustn't be painted over, and vim redraws after it.
  if mode(1) =~# '^r\|^c[ve]' || (exists('*state') && state('s') != '')
    return
  endif

  let before = len(g:handover.messages)
  for message in g:handover.shown ? g:handover.messages[-g:handover.shown :] : []
    let message.tenths -= 1
  endfor
  call filter(g:handover.messages, 'v:val.tenths > 0 || v:val.cursor == getcurpos()')
  let has_expired = len(g:handover.messages) < before
  let is_news = HandoverReceive()
  call HandoverPlace()

  " Without popups, what was printed has to stand in for one.
  if has('popupwin') ? is_news : (is_news || has_expired) && empty(g:handover.messages)
    redraw!
  endif
endfunction

" If there's no popup, or they don't fit in one, vim pages through them and waits for a key.
function HandoverOpen(texts)
  for text in a:texts
    call HandoverTell(text, 30)
  endfor
  call HandoverPlace()
  if !empty(a:texts) && (!has('popupwin') || g:handover.shown < len(a:texts))
    let g:handover.messages = []
    call HandoverPlace()
    let more = &more
    set more
    redraw
    echo join(a:texts, "\n")
    let &more = more
  endif
endfunction

call timer_start(100, 'HandoverWatch', {'repeat': -1})
autocmd handover VimEnter * call HandoverOpen(split($HANDOVER_VIM_MESSAGES, "\n"))
autocmd handover CursorMoved,CursorMovedI * call HandoverPlace()
