" Keeps a snapshot of what has been typed into the draft and not written, as .typed-N beside it.
" It never writes the draft, or changes an option. Its lines are run by execute(), before any vimrc,
" so it has no script variables and no continued lines.
let g:handover = {'draft': $HANDOVER_VIM_DRAFT, 'session': $HANDOVER_VIM_SESSION, 'number': 0, 'tick': -1}
let g:handover.permissions = getfperm(g:handover.draft)

function HandoverPath(name)
  return fnamemodify(g:handover.draft, ':h') . '/.typed-' . a:name
endfunction

" The buffer's lines as :w would write them, for writefile() in binary mode.
function HandoverLines(buffer)
  let lines = getbufline(a:buffer, 1, '$')
  let option = getbufvar(a:buffer, '&')
  if option.endofline || (option.fixendofline && !option.binary)
    call add(lines, '')
  endif
  if option.binary
    return lines
  endif

  " Text that the file's encoding has no room for stays as it is, so that nothing is lost.
  if option.fileencoding != '' && option.fileencoding != &encoding
    let converted = map(copy(lines), 'iconv(v:val, &encoding, option.fileencoding)')
    if map(copy(converted), 'iconv(v:val, option.fileencoding, &encoding)') ==# lines
      let lines = converted
    endif
  endif
  if option.bomb && option.fileencoding =~# '^u'
    let lines[0] = "\xef\xbb\xbf" . lines[0]
  endif
  if option.fileformat ==# 'dos'
    let lines = map(lines[:-2], 'v:val . "\r"') + lines[-1:]
  endif
  return option.fileformat ==# 'mac' ? [join(lines, "\r")] : lines
endfunction

" Each snapshot has a new number, since rename() removes its target first and would leave a gap.
function HandoverSnapshot(buffer)
  let part = HandoverPath('part')
  call writefile(HandoverLines(a:buffer.bufnr), part, 'b')
  call setfperm(part, g:handover.permissions)
  if rename(part, HandoverPath(g:handover.number + 1)) == 0
    call HandoverForget()
    let g:handover.number += 1
    let g:handover.tick = a:buffer.changedtick
  endif
endfunction

function HandoverForget()
  call delete(HandoverPath(g:handover.number))
  let g:handover.tick = -1
endfunction

" A holder who closes the draft throws their typing away. A former holder, whose session's folder is
" gone, has been told that it's kept.
function HandoverClosed()
  if isdirectory(g:handover.session)
    call HandoverForget()
  endif
endfunction

function HandoverCheck(...)
  let buffer = get(filter(getbufinfo(), 'v:val.loaded && v:val.name ==# g:handover.draft'), 0, {})
  try
    if empty(buffer)
      call HandoverClosed()
    elseif !buffer.changed || getbufvar(buffer.bufnr, '&key') != ''
      call HandoverForget()
    elseif buffer.changedtick != g:handover.tick
      call HandoverSnapshot(buffer)
    endif
  catch /:E\d\+:/
    if !has_key(g:handover, 'has_complained')
      let g:handover.has_complained = 1
      echomsg "handover: can't keep a copy of what you type"
      call HandoverTell("handover: can't keep a copy of what you type", 100)
    endif
  endtry
endfunction

" At a deadly signal, or when its terminal is gone, vim unloads every buffer before it leaves. It
" would then exit with 1, as :cq does, so it's given a code that the wrapper takes for a lost editor.
function HandoverLeave()
  if bufloaded(bufnr('%'))
    call HandoverClosed()
  elseif !v:dying && get(v:, 'exiting', 0) == 1
    cquit 127
  endif
endfunction

" A macro may run thousands of commands.
function HandoverIsInMacro()
  return exists('*reg_executing') && reg_executing() != ''
endfunction

" The timer runs in every mode, but not during a shell command or after Ctrl-Z.
call timer_start(1000, 'HandoverCheck', {'repeat': -1})
augroup handover
  autocmd BufWritePost,QuitPre * call HandoverCheck()
  autocmd CmdlineLeave : if !HandoverIsInMacro() | call HandoverCheck() | endif
  if exists('##VimSuspend')
    autocmd VimSuspend * call HandoverCheck()
  endif
  autocmd VimLeave * call HandoverLeave()
augroup END
