// Long logs that end in a spike, as they would be given to `fit`.

// A day's readings, a minute apart, of which the last was taken as the logger was lifted out.
pub fn log_ending_in(last: Int) -> Text {
  lines = List.filled_by(1439, at => {
    "30 {at + 1} {(0.1 * (1.0 + F64(at + 1) / 50.0).ln()).to_fixed(3)}\n"
  })

  lines.join("") + "30 1440 {last}\n"
}

// Two wells' depths to water. The near well's log ends in a spike.
pub fn two_loggers_sheet() -> Text {
  var sheet = "r,t,depth\n15,0,4.312\n60,0,6.87\n"
  for (r, rest, logged) in [(15, 4.312, near_log), (60, 6.87, far_log)] {
    for at, word in logged.words().list() {
      millimeters = word.to_float() else panic("it's a number")
      sheet.add("{r},{at + 1},{(rest + millimeters / 1000.0).to_fixed(3)}\n")
    }
  }

  sheet
}

// Two loggers' drawdowns in millimeters, at t = 1 to 259.
const near_log = """
  83 105 118 124 130 136 140 145 150 153 156 160 161 165 165 171 171 175 177 176 178 178 182 182
  182 183 188 186 189 192 193 191 194 189 195 192 193 198 199 196 201 202 203 203 200 199 199 203
  206 202 207 206 207 208 209 209 209 213 208 209 216 214 214 214 212 213 219 214 216 215 216 215
  217 219 217 219 219 220 220 219 218 224 221 224 221 224 218 228 226 225 221 228 226 223 220 225
  227 234 227 226 231 226 226 228 231 231 227 229 232 229 227 231 230 233 228 230 232 234 235 234
  231 235 233 232 231 235 237 235 238 235 234 235 237 233 236 236 236 240 237 237 238 242 234 237
  242 241 241 239 241 242 242 239 245 242 240 238 241 241 241 241 242 243 240 240 243 243 245 243
  243 246 247 244 245 247 244 247 248 245 245 246 251 243 244 245 241 248 249 251 249 249 246 248
  251 249 246 248 249 250 248 248 250 250 254 251 246 252 247 253 253 252 252 254 248 255 251 250
  250 249 254 254 249 252 252 251 252 253 255 252 253 251 251 258 252 252 253 251 254 251 253 257
  258 253 257 258 258 255 259 254 256 255 257 256 256 257 262 256 256 260 5317
  """
const far_log = """
  14 28 35 39 48 53 60 62 61 69 73 73 80 76 80 82 85 87 85 87 93 90 93 96 98 94 97 99 99 104 100
  101 103 104 108 106 103 112 114 109 113 109 113 111 115 112 114 117 114 119 118 118 117 124 119
  119 123 126 122 126 125 124 122 125 125 126 125 129 126 131 128 135 132 129 132 134 130 131 130
  133 132 133 133 138 132 134 134 137 137 132 138 136 136 136 135 140 137 137 141 139 141 141 139
  143 143 142 135 141 143 143 142 143 145 142 142 144 147 144 144 146 142 147 144 148 147 147 146
  147 148 148 148 147 149 153 149 149 148 148 147 149 149 151 151 149 153 150 150 153 146 153 152
  151 157 154 155 151 153 148 158 153 151 158 153 156 155 155 154 157 161 155 153 158 157 155 157
  157 155 155 157 160 155 159 160 159 161 157 157 157 160 163 160 158 160 156 159 160 162 160 163
  158 161 162 162 164 162 158 162 161 160 164 162 159 163 162 163 162 164 164 164 167 165 167 169
  163 162 165 167 164 167 163 167 168 167 166 163 163 167 166 170 169 163 166 168 166 169 164 167
  170 170 167 166 167 170 170 166 173 166 168 169
  """
